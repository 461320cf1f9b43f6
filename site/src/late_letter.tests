// A last letter that comes after the Space which ended its line.
import test_tabs { BrowserTab, open_tab, wait }
import ./at_the_page { copy_line, give_text, open_at_line, saved_profile, shown_line, type_keys }
import ./rules/samples { eight_words }
import ./rules/typing { Slip, with_slip }

with test_tabs

// Types a line that ends in this word, with Space in place of its last letter.
fn end_early(last_word: Str) -> BrowserTab {
  tab = open_tab("/")
  give_text(tab, "{eight_words} ".replace("flash", last_word).repeat(15))
  while not shown_line(tab).ends_with(last_word) { tab.click("Another line") }
  line = shown_line(tab)
  type_keys(tab, line.first_bytes(line.size - 1) + " ")
  expect shown_line(tab).starts_with("{last_word} ")
  tab
}

test "a last letter that's swapped with the closing Space is one skip, and no more" {
  set_time_limit(120s)
  tab = end_early("flash")
  type_keys(tab, "h")
  expect tab.value("Your copy") == ""
  copy_line(tab)
  scores = saved_profile(tab).scores
  expect scores.map(it => it.accuracy) == [97, 100] and scores[0].mistakes == [:skipped]
}

test "that letter goes into the copy after a pause, or if it begins the new line" {
  set_time_limit(120s)
  (word, pause, letter) = each(("flash", 1900ms, "h"), ("sales", 0ms, "s"))
  tab = end_early(word)
  wait(pause)
  type_keys(tab, letter)
  expect tab.value("Your copy") == letter
}

test "it also goes in after any other key, or a click" {
  set_time_limit(120s)
  tab = end_early("flash")
  between = each("space", "backspace", "escape", "enter", "left", "f", "h", "click")
  if between == "click" { tab.click("Your copy") } else { tab.press(between) }
  type_keys(tab, "h")
  expect tab.value("Your copy") == if between == "f" { "fh" } else { "h" }
}

test "one slip where two lines meet is one mistake in all" {
  set_time_limit(120s)
  (slip, from_end) = (Slip.all[each(0..5)], each(2, 1))
  tab = open_tab("/")
  line = shown_line(tab)
  keys = with_slip(concat([line, " "]), slip, line.size - from_end)
  if keys == concat([line, " "]) { return }  // It's a swap of a double letter.
  type_keys(tab, keys)
  copy_line(tab)
  expect saved_profile(tab).scores.map(it => it.mistakes.size) == [1, 0]
}

// The letter that the last line lacked is then the first key of this one.
test "a skip at one line's end and another at the next one's start are one mistake each" {
  set_time_limit(120s)
  tab = end_early(each("lease", "dedede"))
  type_keys(tab, concat([shown_line(tab).bytes[1..], " "]))
  expect saved_profile(tab).scores.map(it => it.mistakes) == [[:skipped], [:skipped]]
}

fn times_of(tab: BrowserTab, letters: Str) -> Int {
  saved_profile(tab).records.filter(it => it.pair.letters() == letters).sum(it => Int(it.gaps.size))
}

test "a letter that's put back is untimed, and the keys after it are timed as usual" {
  set_time_limit(120s)
  tab = open_at_line(eight_words, "sake hedge")
  type_keys(tab, shown_line(tab).replace("hedge", "hedg e"))
  expect shown_line(tab).starts_with("hedge ") and tab.value("Your copy") == ""
  type_keys(tab, "d")
  expect tab.value("Your copy") == "ed"

  split: List<Text> = ["ed", "dg", "ge"]
  earlier = split.map(it => times_of(tab, it))
  type_keys(tab, concat([shown_line(tab).bytes[3..], " "]))
  expect saved_profile(tab).scores[1].mistakes == [:skipped]
  expect split.map(it => times_of(tab, it)) == [earlier[0], earlier[1] + 1, earlier[2] + 1]
}
