import test_tabs { css, open_tab }
import ../at_the_page {
  give_text, known_typist, open_in_chromium, open_with, remove_text, saved_profile, shown_line,
  type_keys, writer,
}
import ../rules/samples { short_text }

test "the table has every pair, and any of them can be found and drilled" with test_tabs {
  tab = open_with(known_typist())
  tab.click("Every pair")
  expect tab.texts(css("tbody tr")) == [
    "ed same finger slow 200 +100% 0 in 3 Drill",
    "br same finger slow 150 +50% 0 in 3 Drill",
    "ie other hand error-prone 90 -10% 2 in 3 Drill",
    "th other hand steady 100 0% 0 in 12 Drill",
    "un same finger caught up 100 0% 0 in 12 Drill",
  ]

  tab.type(css("input[type=search]"), "th")
  expect tab.count(css("tbody tr")) == 1 and tab.value("Your copy") == ""
  tab.click("Drill th")
  expect tab.texts(css(".focus .pair")) == ["th"] and tab.is_focused("Your copy")
}

const cost_header = "Cost per 1,000 words"

test "with a text the table has a column of costs, which sorts as numbers" with test_tabs {
  tab = open_with(writer(has_slips: true))
  tab.click("Every pair")
  plain_rows = tab.texts(css("tbody tr"))
  expect not tab.is_visible(cost_header)
  give_text(tab, short_text)
  tab.click(cost_header)
  expect tab.texts(css("tbody .pair"))[5..] == ["zz", "ku", "th", "er"]
  tab.click(cost_header)
  expect tab.texts(css("tbody .pair"))[..4] == ["er", "th", "ku", "zz"]
  expect tab.texts(css("tbody tr"))[0] == "er same hand slow 150 +50% 3 in 12 66.5 s Drill"
  remove_text(tab)
  expect not tab.is_visible(cost_header) and tab.texts(css("tbody tr")) == plain_rows
}

test "the example's table has no costs" with test_tabs {
  tab = open_tab("/")
  give_text(tab, short_text)
  tab.click("Every pair")
  expect tab.is_visible("Recent slips") and not tab.is_visible(cost_header)
}

test "Space reaches the copy after a click on a plain cell, and still presses Drill"
    with test_tabs {
  set_time_limit(120s)
  tab = open_in_chromium(typist: known_typist())
  tab.click("Every pair")
  line = shown_line(tab).bytes
  first_word = line.cut(' ').0
  type_keys(tab, first_word)
  tab.click(css("td", text: "steady"))
  type_keys(tab, concat([line[first_word.size..], " "]))
  expect saved_profile(tab).scores.last()?.accuracy == 100

  type_keys(tab, "s")
  tab.press_in(css("tbody [aria-label='Drill th']"), "space")
  expect tab.is_visible("Stop drilling") and tab.value("Your copy") == ""
}
