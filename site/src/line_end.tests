// A last letter that comes after the Space which ended its line.
import test_tabs { BrowserTab, open_tab, wait }
import ./at_the_page { copy_line, give_text, saved_profile, shown_line, type_keys }

with test_tabs

// Types a line that ends in this word, with Space in place of its last letter.
fn end_early(last_word: Str) -> BrowserTab {
  tab = open_tab("/")
  give_text(tab, "desk sake hedge glad shelf field ideas {last_word} ".repeat(15))
  while not shown_line(tab).ends_with(last_word) { tab.click("Another line") }
  line = shown_line(tab)
  type_keys(tab, line.first_bytes(line.size - 1) + " ")
  expect shown_line(tab).starts_with("{last_word} ")
  tab
}

test "a last letter that's swapped with the closing Space is one skip, and no more" {
  set_time_limit(120s)
  tab = end_early("flash")
  type_keys(tab, "h")
  expect tab.value("Your copy") == ""
  copy_line(tab)
  scores = saved_profile(tab).scores
  expect scores.map(it => it.accuracy) == [97, 100] and scores[0].mistakes == [:skipped]
}

test "that letter goes into the copy after a pause, or if it begins the new line" {
  set_time_limit(120s)
  (word, pause, letter) = each(("flash", 1900ms, "h"), ("sales", 0ms, "s"))
  tab = end_early(word)
  wait(pause)
  type_keys(tab, letter)
  expect tab.value("Your copy") == letter
}
