// Missed words, as the page shows them.
import test_tabs { css, in_row, open_tab }
import ./at_the_page {
  copy_line, expect_again, forget_typing, give_text, has_again, is_saved_anywhere, known_typist,
  miss, miss_a_word, open_with, remove_text, saved_profile, shown_line, shown_words, type_keys,
}
import ./rules/profile { Profile }
import ./rules/samples { eight_words }

with test_tabs

test "a word with a wrong first letter comes back once, and is timed and scored like any other" {
  tab = open_tab("/")
  give_text(tab, "{eight_words} ".repeat(13))
  expect shown_line(tab).size == 44 and not has_again(tab)
  type_keys(tab, shown_line(tab).replace("desk", "sesk") + " ")
  expect_again(tab, "desk")
  expect has_again(tab) and tab.is_visible("97% right")

  letters = shown_words(tab).sum(word => word.size - 1)
  tries_before = saved_profile(tab).records.sum(it => it.tries.size)
  copy_line(tab)
  expect not has_again(tab) and tab.is_visible("100% right")
  expect saved_profile(tab).records.sum(it => it.tries.size) == tries_before + letters
  tab.click(css("summary", text: "Each time and erased mistake"))
  expect tab.texts(css("[aria-label='Your last line'] .in-words li"))[..3]
    == ["de: 100 ms", "es: 100 ms", "sk: 100 ms"]
}

test "an erased mistake brings its word back, unless the line is started over" {
  tab = open_tab("/")
  word = shown_words(tab)[0]
  type_keys(tab, "{word}1")
  tab.press("backspace")
  is_started_over = each(false, true)
  if is_started_over { tab.press("escape") }
  type_keys(tab, concat([shown_line(tab).bytes[tab.value("Your copy").size..], " "]))
  if is_started_over { expect not has_again(tab) } else { expect_again(tab, word) }
}

test "the two latest missed words are named, in order" {
  tab = open_tab("/")
  words = shown_words(tab)
  miss(tab, [words[1], words[3], words[5]])
  expect_again(tab, "{words[3]} {words[5]}")
  later = shown_words(tab)[4]
  miss(tab, [words[3], later])
  expect_again(tab, "{words[3]} {later}")
}

test "a missed word outlasts other lines, one that isn't recorded and a drill, but not a reload" {
  set_time_limit(120s)
  tab = open_with(known_typist())
  word = shown_words(tab).first_where(it => not it.contains("br")) else panic("all have the pair")
  miss(tab, [word])
  for _ in 0..3 {
    tab.click("Another line")
    expect_again(tab, word)
  }

  tab.hide()
  tab.show()
  expect_again(tab, word)

  rest = shown_line(tab).bytes[word.size..].map(key => if key == ' ' { key } else { '1' })
  type_keys(tab, concat([word, rest, " "]))
  expect tab.has_text(css(".hint"), "too far from the line")
  expect_again(tab, word)

  tab.click("Every pair")
  tab.click(in_row("br", "Drill br"))
  expect_again(tab, word)
  expect shown_words(tab)[1..3].all(it => it.contains("br")) and tab.is_visible("Stop drilling")
  tab.reload()
  expect not has_again(tab)
}

test "a word of his text comes back, and leaves no trace once the text is removed" {
  set_time_limit(120s)
  (tab, other) = (open_with(Profile { lesson: :qxz }), open_tab("/"))
  give_text(tab, "kubernetes ".repeat(100))
  for it in [tab, other] {
    miss(it, ["kubernetes"])
    expect_again(it, "kubernetes")
  }

  remove_text(tab)
  for it in [tab, other] {
    for _ in 0..5 {
      expect not has_again(it) and not shown_line(it).contains("kubernetes")
      it.click("Another line")
    }

    expect not is_saved_anywhere(it, "kubernetes")
  }
}

type Clearing = give | replace | remove | forget | forget_with_text

test "forgetting, or any change of text, clears the missed words in both tabs" {
  set_time_limit(120s)
  (tab, other) = (open_tab("/"), open_tab("/"))
  clearing = Clearing.all[each(0..5)]

  // These words are built in, so lines could go on having them.
  if clearing is not :give | :forget { give_text(tab, "{eight_words} ".repeat(13)) }
  for it in [tab, other] { _ = miss_a_word(it) }
  match clearing {
    :give | :replace => give_text(tab, "{eight_words} ".repeat(14))
    :remove => remove_text(tab)
    :forget | :forget_with_text => forget_typing(tab)
  }

  for it in [tab, other] {
    expect not has_again(it)
    it.click("Another line")
    expect not has_again(it)
  }
}

test "two tabs that are typed in at once each have their own missed words, and save none" {
  (one, other) = (open_tab("/"), open_tab("/"))
  other.click("Another line")
  line = shown_line(one)
  type_keys(one, concat(["1", line.bytes[1..9]]))
  word = miss_a_word(other)
  expect not has_again(one)
  type_keys(one, concat([line.bytes[9..], " "]))
  expect_again(one, line.cut(' ').0)
  copy_line(one)
  other.click("Another line")
  expect_again(other, word)
  expect not has_again(one) and one.stored_keys(:local) == ["profile"]
  expect one.stored_keys(:session).is_empty() and not is_saved_anywhere(one, word)
}

test "a missed word waits while its keys are taken away, in this tab or another" {
  set_time_limit(120s)
  tab = open_with(Profile { lesson: :rt })
  word = shown_words(tab).first_where(it => it.contains("r")) else panic("a new key is explored")
  miss(tab, [word])
  (if each(true, false) { tab } else { open_tab("/") }).click("Fewer keys")
  expect not has_again(tab) and not shown_line(tab).contains("r")
  copy_line(tab)
  tab.click("Add them now")
  expect_again(tab, word)
}
