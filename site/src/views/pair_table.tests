import test_tabs { css }
import ../at_the_page { known_typist, open_with }

test "the table has every pair, and any of them can be found and drilled" with test_tabs {
  tab = open_with(known_typist())
  tab.click("Every pair")
  expect tab.texts(css("tbody tr")) == [
    "ed same finger slow 200 +100% 0 in 3 Drill",
    "br same finger slow 150 +50% 0 in 3 Drill",
    "ie other hand error-prone 90 -10% 2 in 3 Drill",
    "th other hand steady 100 0% 0 in 12 Drill",
    "un same finger caught up 100 0% 0 in 12 Drill",
  ]

  tab.type(css("input[type=search]"), "th")
  expect tab.count(css("tbody tr")) == 1 and tab.value("Your copy") == ""
  tab.click("Drill th")
  expect tab.texts(css(".focus .pair")) == ["th"] and tab.is_focused("Your copy")
}
