import test_tabs { BrowserTab, css, open_tab, wait }
import ../at_the_page { saved_profile, shown_line, type_keys }

with test_tabs

const field = "Your copy"
const must_type = "The line has to be typed, so a paste, cut or drop changes nothing."

// Asking for a box moves the test to Chromium, whose cursor and selection are the real ones.
fn open_in_chromium() -> BrowserTab {
  tab = open_tab("/")
  _ = tab.bounding_box(field)
  tab
}

// Types a fresh line's first 14 characters, and returns the tab and the whole line.
fn begin_line() -> (BrowserTab, List<u8>) {
  tab = open_in_chromium()
  line = shown_line(tab).into_bytes()
  type_keys(tab, line[..14])
  (tab, line)
}

fn finish_with(tab: BrowserTab, rest: [u8]) { type_keys(tab, concat([rest, " "])) }

fn accuracies(tab: BrowserTab) -> List<Int> { saved_profile(tab).scores.map(it => it.accuracy) }

fn click_copy_at(tab: BrowserTab, x: F64) {
  tab.point_at(field, x, 20.0)
  tab.pointer_down()
  tab.pointer_up()
}

test "typing goes on after a click on the copy's first word" {
  set_time_limit(120s)
  (tab, line) = begin_line()
  tab.click(css("h1"))
  click_copy_at(tab, 30.0)
  finish_with(tab, line[14..])
  expect accuracies(tab) == [100]
}

test "typing goes on after a key that moves the cursor or selects" {
  set_time_limit(120s)
  (tab, line) = begin_line()
  tab.press(each("left", "up", "home", "shift+left", "ctrl+a"))
  finish_with(tab, line[14..])
  expect accuracies(tab) == [100]
}

// Coming back selects the whole copy, so a key that's the same as its first could pass for erasing.
test "typing goes on after Tab and Shift+Tab" {
  set_time_limit(120s)
  (tab, line) = begin_line()
  repeat = line[14..].find(line[0]) else panic("the line's first letter should come again")
  at = 14 + if each(false, true) { repeat } else { 0 }
  type_keys(tab, line[14..at])
  tab.press("tab")
  tab.press("shift+tab")
  finish_with(tab, line[at..])
  expect accuracies(tab) == [100]
}

test "Backspace takes off the last character, wherever the cursor is" {
  set_time_limit(120s)
  (tab, line) = begin_line()
  tab.press(each("home", "ctrl+a"))
  tab.press("backspace")
  expect tab.value(field).bytes == line[..13]
  finish_with(tab, line[13..])
  expect accuracies(tab) == [100]
}

test "a pair that cursor keys split gains no time" {
  set_time_limit(120s)
  (tab, line) = begin_line()
  var at = 15
  while line[at - 1] == ' ' or line[at] == ' ' { at += 1 }
  type_keys(tab, line[14..at])
  for key in ["left", "right"] {
    wait(300ms)
    tab.press(key)
  }

  finish_with(tab, line[at..])
  records = saved_profile(tab).records
  gaps = records.flat_map(it => it.gaps)
  expect gaps.all(gap => gap == 100) and gaps.size == records.sum(it => it.tries.size) - 1
}

test "a paste changes nothing, and the hint says why until the next key" {
  set_time_limit(120s)
  (tab, line) = begin_line()
  usual_hint = tab.texts(css(".hint"))
  tab.paste(field, line[14..].utf8_lossy())
  expect tab.value(field).bytes == line[..14] and tab.texts(css(".hint")) == [must_type]
  tab.press(each("s", "backspace"))
  expect tab.texts(css(".hint")) == usual_hint
}
