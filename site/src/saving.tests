// Saving results from two tabs, and with a save that's damaged or storage that's full.
import test_tabs { open_blank_tab, open_tab }
import ./at_the_page {
  copy_line, known_typist, open_with, open_with_save_cut_short, saved_profile, shown_line, totals,
  type_keys,
}

with test_tabs

test "two tabs that are both partway through a line lose neither" {
  (one, other) = (open_tab("/"), open_tab("/"))
  line = shown_line(one)
  type_keys(one, line.bytes[..9])
  copy_line(other)
  type_keys(one, concat([line.bytes[9..], " "]))
  expect saved_profile(one).scores.map(it => it.accuracy) == [100, 100]
}

test "a damaged save starts afresh" {
  tab = open_blank_tab()
  tab.store(:local, "profile", `{"records":[{"pair":{"from":1,"to":2}}]}`)
  tab.visit("/")
  copy_line(tab)
  expect saved_profile(tab).lines_typed == 1
}

test "after a save that was cut short the page is a newcomer's, until a line is typed" {
  tab = open_with_save_cut_short()
  expect tab.is_visible("An example keyboard") and totals(tab)[2] == "0"
  expect tab.is_disabled("Forget my typing")
  copy_line(tab)
  expect tab.is_enabled("Forget my typing") and totals(tab)[2] == "1"
}

test "practice goes on when nothing can be saved" {
  tab = open_tab("/")
  tab.set_storage_full(true)
  line = shown_line(tab)
  copy_line(tab)
  expect shown_line(tab) != line and tab.is_visible("100% right")
}

test "results that couldn't be saved outlast a look at another tab" {
  tab = open_with(known_typist())
  tab.set_storage_full(true)
  copy_line(tab)
  expect totals(tab)[2] == "3"
  tab.hide()
  tab.show()
  expect totals(tab)[2] == "3"
}
