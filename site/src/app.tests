import json
import random
import test_tabs { BrowserTab, css, open_blank_tab, open_tab, wait }
import ./at_the_page {
  copy_line, expect_one_pair_untimed, forget_typing, give_text, known_typist, open_with,
  saved_profile, shown_line, type_keys,
}
import ./rules/lesson { Lesson }
import ./rules/profile { Profile }
import ./rules/samples { eight_words }
import ./rules/typing { one_key_over }

with test_tabs

fn uses_only(line: Str, keys: Str) -> Bool { line.bytes.all(key => keys.bytes.has(key)) }

test "a copied line is scored and saved, and another follows" {
  tab = open_tab("/")
  line = shown_line(tab)
  type_keys(tab, line)
  tab.press(each("space", "enter"))
  expect shown_line(tab) != line and tab.value("Your copy") == ""

  // A second press of either key does nothing to the new line.
  tab.press("space")
  tab.press("enter")
  expect tab.value("Your copy") == ""
  tab.reload()
  scores = saved_profile(tab).scores
  expect scores == [profile.Score { words_a_minute: 120, accuracy: 100, mistakes: [] }]
}

test "after a skipped letter, the caret keeps its place and just one letter is marked" {
  tab = open_tab("/")
  line = shown_line(tab)
  type_keys(tab, line.bytes[1..20])
  expect tab.count(css("#original .missed")) == 1
  expect tab.attribute(css("#original span:nth-child(21)"), "class")?.contains("caret") == true
  type_keys(tab, concat([line.bytes[20..], " "]))
  expect saved_profile(tab).scores[0].mistakes == [:skipped]
}

test "a line with a skip near either end can be ended, and is saved with that one mistake" {
  set_time_limit(120s)
  tab = open_tab("/")
  var keys = shown_line(tab).into_bytes()
  size = keys.size
  last_space = keys.find_last(' ') else panic("a line has several words")
  _ = keys.remove(each(0, 1, last_space, size - 2, size - 1))
  type_keys(tab, keys)
  tab.press(each("space", "enter"))
  expect saved_profile(tab).scores == [
    profile.Score {
      words_a_minute: 120,
      accuracy: if size < 50 { 97 } else { 98 },
      mistakes: [:skipped],
    },
  ]
}

// Finds a line whose last word is much shorter than the one before it, and leaves that one out.
fn line_without_a_word(tab: BrowserTab) -> Text {
  loop {
    var words = shown_line(tab).split(' ').list().map(word => "{word}")
    left_out = words.remove(words.size - 2)
    last = words[words.size - 1]
    if left_out.size >= last.size + 3 and shown_line(tab).split_text(last).list().size == 2 {
      return words.join(" ")
    }

    tab.click("Another line")
  }
}

test "Enter ends a line that lacks a word, and after a space the hint says so" {
  set_time_limit(120s)
  tab = open_with(Profile { lesson: :qxz })
  keys = line_without_a_word(tab)
  size = shown_line(tab).size
  type_keys(tab, keys)
  expect tab.has_text(css(".hint"), "after the last word")
  if each(false, true) {
    type_keys(tab, " ")
    expect tab.texts(css(".hint")) == ["That was the last word, so Enter ends the line."]
    expect saved_profile(tab).lines_typed == 0
  }

  tab.press("enter")
  expect saved_profile(tab).scores == [
    profile.Score {
      words_a_minute: 120,
      accuracy: keys.size * 100 / size,
      mistakes: List.filled(size - keys.size, :skipped),
    },
  ]
  expect tab.value("Your copy") == "" and tab.has_text(css(".hint"), "after the last word")
}

test "the hint about Enter shows just while it's true, and goes before older news" {
  set_time_limit(120s)
  tab = open_with(Profile { lesson: :qxz })
  type_keys(tab, line_without_a_word(tab) + " 1")
  expect tab.has_text(css(".hint"), "after the last word")
  tab.press("enter")
  expect tab.has_text(css(".hint"), "more of the line")
  tab.press("backspace")
  expect tab.has_text(css(".hint"), "Enter ends the line")
  tab.paste("Your copy", "s")
  expect tab.has_text(css(".hint"), "has to be typed")
  tab.press("shift")
  expect tab.has_text(css(".hint"), "Enter ends the line")
  tab.press("escape")
  expect tab.has_text(css(".hint"), "after the last word")
}

test "neither a pause nor a moment away is recorded" {
  tab = open_tab("/")
  line = shown_line(tab)
  type_keys(tab, line.bytes[..1])
  match each("pause", "other tab", "shortcut", "other control") {
    "pause" => wait(2s)
    "shortcut" => tab.press("ctrl+b")
    "other tab" => {
      tab.hide()
      wait(400ms)
      tab.show()
    }
    else => {
      tab.focus("Another line")
      wait(400ms)
      tab.focus("Your copy")
    }
  }

  type_keys(tab, concat([line.bytes[1..], " "]))
  expect_one_pair_untimed(tab)
}

test "a mistake that's erased still counts, unless the line is started over" {
  tab = open_tab("/")
  type_keys(tab, "zz")
  tab.press("escape")
  type_keys(tab, "1")
  tab.press("backspace")
  copy_line(tab)
  expect saved_profile(tab).scores[0].mistakes == [:wrong]
}

test "a paste is turned down, a capital is forgiven, and Enter doesn't end a line early" {
  tab = open_tab("/")
  tab.paste("Your copy", shown_line(tab))
  expect tab.value("Your copy") == ""
  tab.type("Your copy", "Aé")
  tab.press("enter")
  expect tab.value("Your copy") == "a?" and tab.has_text(css(".hint"), "more of the line")
  expect saved_profile(tab).lines_typed == 0
  tab.press("s")
  expect tab.has_text(css(".hint"), "after the last word")
}

test "nonsense isn't counted" {
  tab = open_tab("/")
  wrong_words = shown_line(tab).bytes.map(key => if key == ' ' { key } else { '1' })

  // A held key reads as one letter doubled many times, so it only ends the line by filling the
  // field.
  held_key = List.filled(80, u8('1'))
  type_keys(tab, if each(true, false) { wrong_words } else { held_key })
  tab.press("space")
  expect tab.has_text(css(".hint"), "too far from the line") and saved_profile(tab).lines_typed == 0
}

test "a line typed with the hands one key over ends at its last word, and the hint says why" {
  tab = open_tab("/")
  type_keys(tab, one_key_over(shown_line(tab), [:left, :right]))
  tab.press(each("space", "enter"))
  expect tab.has_text(css(".hint"), "Are your hands on F and J?")
  expect tab.value("Your copy") == "" and saved_profile(tab).lines_typed == 0
}

test "typing goes to the field from elsewhere on the page" {
  tab = open_tab("/")
  tab.press_in("Another line", "s")
  expect tab.is_focused("Your copy") and tab.value("Your copy") == "s"
}

test "lines keep to the first keys until three accurate ones bring more" {
  tab = open_tab("/")
  for left in ["3 more lines", "2 more lines", "1 more line"] {
    expect tab.is_visible("Next keys: R T, after {left} at 95%")
      and uses_only(shown_line(tab), "asdfghjklei ")
    copy_line(tab)
  }

  expect tab.is_visible("New keys: R T")
  expect uses_only(shown_line(tab), "asdfghjkleirt ")
  expect not uses_only(shown_line(tab), "asdfghjklei ")
}

test "keys can be added and taken away by hand" {
  tab = open_tab("/")
  tab.click("Add them now")
  expect tab.is_visible("Next keys: N O, after 3 more lines at 95%")
  tab.click("All keys")
  expect tab.is_visible("All 26 letters are in use") and tab.is_focused("Your copy")
  tab.click("Fewer keys")
  expect tab.is_visible("Next keys: Q X Z, after 3 more lines at 95%")
}

test "keys that another tab takes away leave this tab's line" {
  tab = open_with(Profile { lesson: :rt })
  expect not uses_only(shown_line(tab), "asdfghjklei ")
  open_tab("/").click("Fewer keys")
  expect uses_only(shown_line(tab), "asdfghjklei ")
}

test "keys that another tab adds wait for the next line, so the copy isn't lost" {
  tab = open_tab("/")
  line = shown_line(tab)
  type_keys(tab, line.bytes[..9])
  open_tab("/").click("Add them now")
  expect shown_line(tab) == line and tab.value("Your copy") == line.first_bytes(9)
  type_keys(tab, concat([line.bytes[9..], " "]))
  expect tab.is_visible("New keys: R T")
}

test "a tab that slept while keys were taken away drops them when it wakes" {
  tab = open_with(Profile { lesson: :qxz })
  expect not uses_only(shown_line(tab), "asdfghjklei ")
  tab.hide()
  tab.store(:local, "profile", json.encode(Profile {}), is_heard: false)
  tab.show()
  expect uses_only(shown_line(tab), "asdfghjklei ")
}

test "keys that went as the line was ending leave the next, and no new ones are announced" {
  tab = open_with(Profile { lesson: :qxz })
  type_keys(tab, shown_line(tab))
  tab.store(:local, "profile", json.encode(Profile {}), is_heard: false)
  tab.press("space")
  expect uses_only(shown_line(tab), "asdfghjklei ")
  expect tab.has_text(css(".hint"), "after the last word")
}

// Each thing that can change the saved lesson, or the line.
type Change =
  | more_keys
  | fewer_keys
  | another_line
  | drill
  | copied_line
  | reload
  | other_tab(Lesson)
  | cleared
  | damaged

fn shuffled_changes(seed: Int) -> List<Change> {
  kinds: List<Change> = [
    :more_keys, :fewer_keys, :another_line, :drill, :copied_line, :reload, :cleared, :damaged,
  ]
  var changes = kinds + kinds + Lesson.all.map(it => Change.other_tab(it)), rng = random.new(seed)
  rng.shuffle(edit changes)
  changes
}

test "after each kind of change, the line has only the saved lesson's keys" {
  set_time_limit(120s)
  key_order = " asdfghjkleirtnocumwpybvqxz"
  key_counts = [12, 14, 16, 18, 20, 22, 24, 27]
  var saved = Profile { ..known_typist(), lesson: :bv, accurate_lines: 2 }
  tab = open_with(saved)
  for change in shuffled_changes(each(0..6)) {
    match change {
      :more_keys => if tab.is_visible("Add them now") { tab.click("Add them now") }
      :fewer_keys => if tab.is_visible("Fewer keys") { tab.click("Fewer keys") }
      :drill => if tab.is_visible("Drill br") { tab.click("Drill br") }
      :another_line => tab.click("Another line")
      :copied_line => copy_line(tab)
      :reload => tab.reload()
      :other_tab(chosen) =>
        tab.store(:local, "profile", json.encode(Profile { ..known_typist(), lesson: chosen }))
      :cleared => tab.store(:local, "profile", none)
      :damaged => tab.store(:local, "profile", "[")
    }

    // An open page keeps the last profile that it could read, and a new one starts afresh.
    if change is :reload | :cleared { saved = Profile {} }
    saved = json.try_decode<Profile>(tab.stored(:local, "profile") else "") else saved
    expect uses_only(shown_line(tab), key_order.first_bytes(key_counts[Int(saved.lesson)]))
  }
}

test "two tabs that are both partway through a line lose neither" {
  (one, other) = (open_tab("/"), open_tab("/"))
  line = shown_line(one)
  type_keys(one, line.bytes[..9])
  copy_line(other)
  type_keys(one, concat([line.bytes[9..], " "]))
  expect saved_profile(one).scores.map(it => it.accuracy) == [100, 100]
}

test "a damaged save starts afresh" {
  tab = open_blank_tab()
  tab.store(:local, "profile", `{"records":[{"pair":{"from":1,"to":2}}]}`)
  tab.visit("/")
  copy_line(tab)
  expect saved_profile(tab).lines_typed == 1
}

test "a newcomer sees an example, which is never mixed with his own results" {
  tab = open_tab("/")
  expect tab.is_visible("An example keyboard") and tab.count(css(".arrow")) >= 5
  expect tab.is_visible("Looking for your slow pairs") and tab.count(css(".weak-pairs button")) == 0
  tab.press("s")
  tab.press("backspace")
  expect tab.is_visible("Your keyboard") and tab.count(css(".arrow")) == 0
  expect saved_profile(tab) == Profile {}
}

test "forgetting asks first, and then goes back to the first keys" {
  tab = open_with(known_typist())
  copy_line(tab)
  tab.click("Forget my typing")
  tab.click("Cancel")
  expect saved_profile(tab).lines_typed == 3 and tab.is_visible(css(".strip"))
  forget_typing(tab)
  expect saved_profile(tab) == Profile {} and not tab.is_visible(css(".strip"))
  expect uses_only(shown_line(tab), "asdfghjklei ")
}

test "each report fits a phone" {
  set_time_limit(120s)
  tab = open_tab("/")
  tab.resize(360, 740)
  for report in ["Patterns", "Every pair", "Progress"] {
    tab.click(report)
    expect not tab.overflows_horizontally(css("html"))
  }
}

test "practice goes on when nothing can be saved" {
  tab = open_tab("/")
  tab.set_storage_full(true)
  line = shown_line(tab)
  copy_line(tab)
  expect shown_line(tab) != line and tab.is_visible("100% right")
}

test "results that couldn't be saved outlast a look at another tab" {
  tab = open_with(known_typist())
  tab.set_storage_full(true)
  copy_line(tab)
  expect tab.texts(css(".totals dd"))[2] == "3"
  tab.hide()
  tab.show()
  expect tab.texts(css(".totals dd"))[2] == "3"
}

test "random use breaks nothing" {
  set_time_limit(120s)
  tab = open_with(known_typist())
  tab.run_random_steps(60)
  expect shown_line(tab).bytes.all(key => saved_profile(tab).lesson.has(key))
}

test "a pair that's both error-prone and a suspect is named once" {
  set_time_limit(120s)
  tab = open_tab("/")
  give_text(tab, "{eight_words} ".repeat(15))
  line = shown_line(tab)
  for at, key in concat([line, " "]) {
    if at > 0 and line.bytes[at - 1..].starts_with("sk") { wait(100ms) }
    type_keys(tab, [key])
  }

  type_keys(tab, shown_line(tab).replace("sk", "sj") + " ")
  expect tab.texts(css(".focus")) == ["This line works on sk"]
}
