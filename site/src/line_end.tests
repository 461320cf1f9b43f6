// Where a line ends, and what the hint says about it.
import test_tabs { BrowserTab, css, open_tab }
import ./at_the_page {
  expect_again, give_text, has_again, open_at_line, open_with, saved_profile, shown_line,
  shown_words, type_keys, verdict,
}
import ./rules/profile { Profile }
import ./rules/samples { eight_words }
import ./rules/typing { one_key_over }

with test_tabs

test "a line with a skip near either end can be ended, and is saved with that one mistake" {
  set_time_limit(120s)
  tab = open_tab("/")
  var keys = shown_line(tab).into_bytes()
  size = keys.size
  last_space = keys.find_last(' ') else panic("a line has several words")
  _ = keys.remove(each(0, 1, last_space, size - 2, size - 1))
  type_keys(tab, keys)
  tab.press(each("space", "enter"))
  expect saved_profile(tab).scores == [
    profile.Score {
      words_a_minute: 120,
      accuracy: if size < 50 { 97 } else { 98 },
      mistakes: [:skipped],
    },
  ]
}

// Finds a line whose last word is much shorter than the one before it, and leaves that one out.
fn line_without_a_word(tab: BrowserTab) -> Text {
  loop {
    var words = shown_line(tab).split(' ').list().map(word => "{word}")
    left_out = words.remove(words.size - 2)
    last = words[words.size - 1]
    if left_out.size >= last.size + 3 and shown_line(tab).split_text(last).list().size == 2 {
      return words.join(" ")
    }

    tab.click("Another line")
  }
}

test "Enter ends a line that lacks a word, and after a space the hint says so" {
  set_time_limit(120s)
  tab = open_with(Profile { lesson: :qxz })
  keys = line_without_a_word(tab)
  size = shown_line(tab).size
  type_keys(tab, keys)
  expect tab.has_text(css(".hint"), "after the last word")
  if each(false, true) {
    type_keys(tab, " ")
    expect tab.texts(css(".hint")) == ["That was the last word, so Enter ends the line."]
    expect saved_profile(tab).lines_typed == 0
  }

  tab.press("enter")
  expect saved_profile(tab).scores == [
    profile.Score {
      words_a_minute: 120,
      accuracy: keys.size * 100 / size,
      mistakes: List.filled(size - keys.size, :skipped),
    },
  ]
  expect tab.value("Your copy") == "" and tab.has_text(css(".hint"), "after the last word")
}

test "the hint about Enter shows just while it's true, and goes before older news" {
  set_time_limit(120s)
  tab = open_with(Profile { lesson: :qxz })
  type_keys(tab, line_without_a_word(tab) + " 1")
  expect tab.has_text(css(".hint"), "after the last word")
  tab.press("enter")
  expect tab.has_text(css(".hint"), "more of the line")
  tab.press("backspace")
  expect tab.has_text(css(".hint"), "Enter ends the line")
  tab.paste("Your copy", "s")
  expect tab.has_text(css(".hint"), "has to be typed")
  tab.press("shift")
  expect tab.has_text(css(".hint"), "Enter ends the line")
  tab.press("escape")
  expect tab.has_text(css(".hint"), "after the last word")
}

test "a line with a word typed twice ends after its last word, and brings nothing back" {
  set_time_limit(120s)
  tab = open_tab("/")
  give_text(tab, "{eight_words} ".repeat(15))
  while shown_words(tab)[4] != "shelf" { tab.click("Another line") }
  keys = shown_line(tab).replace("shelf", "shelf shelf")
  type_keys(tab, keys)
  expect tab.value("Your copy") == keys
  type_keys(tab, " ")
  expect tab.is_visible("86% right") and not has_again(tab) and tab.value("Your copy") == ""
}

test "Space ends a copy with added letters if it's also within two mistakes of the line" {
  set_time_limit(120s)
  tab = open_at_line("glade desks flashes ideas field shelf wash ring", "wash ring")
  type_keys(tab, shown_line(tab).replace("wash ring", "washing "))
  expect verdict(tab)[1..] == ["95% right", "2 × skipped"]
  expect_again(tab, "ring")
}

test "Enter doesn't end a line that lacks a word until its last word is right" {
  set_time_limit(120s)
  tab = open_at_line(eight_words, "sake hedge")
  type_keys(tab, shown_line(tab).replace("sake hedge", "hedgr "))
  tab.press("enter")
  expect saved_profile(tab).lines_typed == 0 and tab.has_text(css(".hint"), "more of the line")
  type_keys(tab, "<<e")
  tab.press("enter")
  expect verdict(tab)[1..] == ["88% right", "5 × skipped"]
  expect_again(tab, "sake")
}

test "nonsense isn't counted" {
  tab = open_tab("/")
  wrong_words = shown_line(tab).bytes.map(key => if key == ' ' { key } else { '1' })

  // A held key reads as one letter doubled many times, so it only ends the line by filling the
  // field.
  held_key = List.filled(80, u8('1'))
  type_keys(tab, if each(true, false) { wrong_words } else { held_key })
  tab.press("space")
  expect tab.has_text(css(".hint"), "too far from the line") and saved_profile(tab).lines_typed == 0
}

test "a line typed with the hands one key over ends at its last word, and the hint says why" {
  tab = open_tab("/")
  type_keys(tab, one_key_over(shown_line(tab), [:left, :right]))
  tab.press(each("space", "enter"))
  expect tab.has_text(css(".hint"), "Are your hands on F and J?")
  expect tab.value("Your copy") == "" and saved_profile(tab).lines_typed == 0
}
