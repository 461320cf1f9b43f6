// Which keys the lines have, as the lesson changes in this tab or another.
import json
import random
import test_tabs { css, open_tab }
import ./at_the_page { copy_line, known_typist, open_with, shown_line, type_keys, uses_only }
import ./rules/lesson { Lesson }
import ./rules/profile { Profile }

with test_tabs

test "lines keep to the first keys until three accurate ones bring more" {
  tab = open_tab("/")
  for left in ["3 more lines", "2 more lines", "1 more line"] {
    expect tab.is_visible("Next keys: R T, after {left} at 95%")
      and uses_only(shown_line(tab), "asdfghjklei ")
    copy_line(tab)
  }

  expect tab.is_visible("New keys: R T")
  expect uses_only(shown_line(tab), "asdfghjkleirt ")
  expect not uses_only(shown_line(tab), "asdfghjklei ")
}

test "keys can be added and taken away by hand" {
  tab = open_tab("/")
  tab.click("Add them now")
  expect tab.is_visible("Next keys: N O, after 3 more lines at 95%")
  tab.click("All keys")
  expect tab.is_visible("All 26 letters are in use") and tab.is_focused("Your copy")
  tab.click("Fewer keys")
  expect tab.is_visible("Next keys: Q X Z, after 3 more lines at 95%")
}

test "keys that another tab takes away leave this tab's line" {
  tab = open_with(Profile { lesson: :rt })
  expect not uses_only(shown_line(tab), "asdfghjklei ")
  open_tab("/").click("Fewer keys")
  expect uses_only(shown_line(tab), "asdfghjklei ")
}

test "keys that another tab adds wait for the next line, so the copy isn't lost" {
  tab = open_tab("/")
  line = shown_line(tab)
  type_keys(tab, line.bytes[..9])
  open_tab("/").click("Add them now")
  expect shown_line(tab) == line and tab.value("Your copy") == line.first_bytes(9)
  type_keys(tab, concat([line.bytes[9..], " "]))
  expect tab.is_visible("New keys: R T")
  expect tab.is_visible("Next keys: N O, after 2 more lines at 95%")
}

test "a tab that slept while keys were taken away drops them when it wakes" {
  tab = open_with(Profile { lesson: :qxz })
  expect not uses_only(shown_line(tab), "asdfghjklei ")
  tab.hide()
  tab.store(:local, "profile", json.encode(Profile {}), is_heard: false)
  tab.show()
  expect uses_only(shown_line(tab), "asdfghjklei ")
}

test "keys that went as the line was ending leave the next, and no new ones are announced" {
  tab = open_with(Profile { lesson: :qxz })
  type_keys(tab, shown_line(tab))
  tab.store(:local, "profile", json.encode(Profile {}), is_heard: false)
  tab.press("space")
  expect uses_only(shown_line(tab), "asdfghjklei ")
  expect tab.has_text(css(".hint"), "after the last word")
}

// Each thing that can change the saved lesson, or the line.
type Change =
  | more_keys
  | fewer_keys
  | another_line
  | drill
  | copied_line
  | reload
  | other_tab(Lesson)
  | cleared
  | damaged

fn shuffled_changes(seed: Int) -> List<Change> {
  kinds: List<Change> = [
    :more_keys, :fewer_keys, :another_line, :drill, :copied_line, :reload, :cleared, :damaged,
  ]
  var changes = kinds + kinds + Lesson.all.map(it => Change.other_tab(it)), rng = random.new(seed)
  rng.shuffle(edit changes)
  changes
}

test "after each kind of change, the line has only the saved lesson's keys" {
  set_time_limit(120s)
  key_order = " asdfghjkleirtnocumwpybvqxz"
  key_counts = [12, 14, 16, 18, 20, 22, 24, 27]
  var saved = Profile { ..known_typist(), lesson: :bv, accurate_lines: 2 }
  tab = open_with(saved)
  for change in shuffled_changes(each(0..6)) {
    match change {
      :more_keys => if tab.is_visible("Add them now") { tab.click("Add them now") }
      :fewer_keys => if tab.is_visible("Fewer keys") { tab.click("Fewer keys") }
      :drill => if tab.is_visible("Drill br") { tab.click("Drill br") }
      :another_line => tab.click("Another line")
      :copied_line => copy_line(tab)
      :reload => tab.reload()
      :other_tab(chosen) =>
        tab.store(:local, "profile", json.encode(Profile { ..known_typist(), lesson: chosen }))
      :cleared => tab.store(:local, "profile", none)
      :damaged => tab.store(:local, "profile", "[")
    }

    // An open page keeps the last profile that it could read, and a new one starts afresh.
    if change is :reload | :cleared { saved = Profile {} }
    saved = json.try_decode<Profile>(tab.stored(:local, "profile") else "") else saved
    expect uses_only(shown_line(tab), key_order.first_bytes(key_counts[Int(saved.lesson)]))
  }
}
