// The page as a whole. Each subject has a file of its own, here or in views.
import test_tabs { css, open_tab }
import ./at_the_page {
  copy_line, expect_again, has_again, known_typist, open_with, saved_profile, shown_line,
  shown_words, type_keys, verdict,
}
import ./rules/profile { Profile }

with test_tabs

test "a copied line is scored and saved, and another follows" {
  tab = open_tab("/")
  line = shown_line(tab)
  type_keys(tab, line)
  tab.press(each("space", "enter"))
  expect shown_line(tab) != line and tab.value("Your copy") == ""

  // A second press of either key does nothing to the new line.
  tab.press("space")
  tab.press("enter")
  expect tab.value("Your copy") == ""
  tab.reload()
  scores = saved_profile(tab).scores
  expect scores == [profile.Score { words_a_minute: 120, accuracy: 100, mistakes: [] }]
}

test "the README's example works as shown" {
  set_time_limit(120s)
  tab = open_tab("/")
  for _ in 0..each(0..3) { tab.click("Another line") }
  (line, first_word) = (shown_line(tab), shown_words(tab)[0])
  type_keys(tab, concat([line.bytes[1..], " "]))
  expect verdict(tab)[1..]
    == [if line.size < 50 { "97% right" } else { "98% right" }, "1 × skipped"]
  expect_again(tab, first_word)
  copy_line(tab)
  expect verdict(tab)[1..] == ["100% right"] and not has_again(tab)
}

test "a newcomer sees an example, which is never mixed with his own results" {
  tab = open_tab("/")
  expect tab.is_visible("An example keyboard") and tab.count(css(".arrow")) >= 5
  expect tab.is_visible("Looking for your slow pairs") and tab.count(css(".weak-pairs button")) == 0
  tab.press("s")
  tab.press("backspace")
  expect tab.is_visible("Your keyboard") and tab.count(css(".arrow")) == 0
  expect saved_profile(tab) == Profile {}
}

test "each report fits a phone" {
  set_time_limit(120s)
  tab = open_tab("/")
  tab.resize(360, 740)
  for report in ["Patterns", "Every pair", "Progress"] {
    tab.click(report)
    expect not tab.overflows_horizontally(css("html"))
  }
}

test "random use breaks nothing" {
  set_time_limit(120s)
  tab = open_with(known_typist())
  tab.run_random_steps(60)
  expect shown_line(tab).bytes.all(key => saved_profile(tab).lesson.has(key))
}
