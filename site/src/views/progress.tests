import test_tabs { css, open_tab, wait }
import ../at_the_page {
  copy_line, known_typist, open_with, saved_profile, shown_line, style_of, totals, type_keys,
  verdict,
}

with test_tabs

test "the totals and the charts follow the scores" {
  tab = open_with(known_typist())
  expect totals(tab) == ["60", "94%", "2"]
  tab.click("Progress")
  expect tab.texts(css(".progress text")) == ["50", "65", "80"]
  expect tab.attribute(css(".progress polyline"), "points") == "0,160 600,53"
  expect tab.texts(css(".progress .bar"))
    == ["swapped 2", "doubled 0", "neighboring key 1", "skipped 1", "wrong key 0", "extra key 0"]
  expect style_of(tab, ".progress h3 + .bar i") == "width:50%"
  tab.click(css("summary"))
  expect tab.texts(css(".in-words li")) == ["50 wpm", "70 wpm"]
}

test "the totals cover the last ten lines, and pass over one that has no speed" {
  var scores =
    List.filled_by(11, at => Score { words_a_minute: 10 * at, accuracy: 100, mistakes: [] })
  scores.push(Score { words_a_minute: none, accuracy: 80, mistakes: [] })
  tab = open_with(Profile { scores, lines_typed: 99 })
  expect totals(tab) == ["60", "98%", "99"]
}

test "a line that's all pauses has no speed and no times, and still counts" {
  tab = open_tab("/")
  for key in "{shown_line(tab)} ".bytes {
    wait(1900ms)
    type_keys(tab, [key])
  }

  expect totals(tab) == ["–", "100%", "1"] and verdict(tab) == ["100% right"]
  expect saved_profile(tab).records.all(it => it.gaps.is_empty())
  expect tab.is_visible("Next keys: R T, after 2 more lines at 95%")
}

test "one line is too few to chart" {
  tab = open_tab("/")
  expect totals(tab) == ["–", "–", "0"]
  tab.click("Progress")
  copy_line(tab)
  expect tab.has_text(css("[role=tabpanel]"), "Type two lines")
}
