import random
import test_tabs { BrowserTab, css, open_tab, wait }
import ../at_the_page {
  copy_line, expect_one_pair_untimed, open_in_chromium, saved_profile, shown_line, type_keys,
}
import ../rules/typing { Slip, with_slip }

with test_tabs

const field = "Your copy"
const must_type = "The line has to be typed, so a paste, cut or drop changes nothing."

// Types a fresh line's first 14 characters, and returns the tab and the whole line.
fn begin_line() -> (BrowserTab, List<u8>) {
  tab = open_in_chromium()
  line = shown_line(tab).into_bytes()
  type_keys(tab, line[..14])
  (tab, line)
}

fn finish_with(tab: BrowserTab, rest: [u8]) { type_keys(tab, concat([rest, " "])) }

fn accuracies(tab: BrowserTab) -> List<Int> { saved_profile(tab).scores.map(it => it.accuracy) }

fn click_copy_at(tab: BrowserTab, x: F64) {
  tab.point_at(field, x, 20.0)
  tab.pointer_down()
  tab.pointer_up()
}

test "typing goes to the field from elsewhere on the page" {
  tab = open_tab("/")
  tab.press_in("Another line", "s")
  expect tab.is_focused("Your copy") and tab.value("Your copy") == "s"
}

test "typing goes on after a click on the copy's first word" {
  set_time_limit(120s)
  (tab, line) = begin_line()
  tab.click(css("h1"))
  click_copy_at(tab, 30.0)
  finish_with(tab, line[14..])
  expect accuracies(tab) == [100]
}

test "a space isn't lost after a click on the title" {
  set_time_limit(120s)
  tab = open_in_chromium()
  line = shown_line(tab).bytes
  first_word = line.cut(' ').0
  type_keys(tab, first_word)
  tab.click(css("h1"))
  finish_with(tab, line[first_word.size..])
  expect accuracies(tab) == [100]
}

test "after a click on any part of the page that isn't a control, each key reaches the copy" {
  set_time_limit(120s)
  tab = open_in_chromium()
  type_keys(tab, "s")
  for part in ["h1", ".totals", ".hint", "figure", ".by-row h3", ".page-end p"] {
    for (key, expected) in [
      ("space", "s "), ("h", "s h"), ("backspace", "s "), ("backspace", "s"),
    ] {
      tab.click(css(part))
      tab.press(key)
      expect tab.value(field) == expected
    }
  }
}

test "Space still presses a button, and is left to scroll the page until a line is begun" {
  set_time_limit(120s)
  tab = open_in_chromium()
  line = shown_line(tab)
  tab.click(css("h1"))
  tab.press("space")
  expect not tab.is_focused(field)
  type_keys(tab, "s")
  tab.press_in("Another line", "space")
  expect shown_line(tab) != line and tab.value(field) == ""
}

test "typing goes on after a key that moves the cursor or selects" {
  set_time_limit(120s)
  (tab, line) = begin_line()
  tab.press(each("left", "up", "home", "shift+left", "ctrl+a"))
  finish_with(tab, line[14..])
  expect accuracies(tab) == [100]
}

// Coming back selects the whole copy, so a key that's the same as its first could pass for erasing.
test "typing goes on after Tab and Shift+Tab" {
  set_time_limit(120s)
  (tab, line) = begin_line()
  repeat = line[14..].find(line[0]) else panic("the line's first letter should come again")
  at = 14 + if each(false, true) { repeat } else { 0 }
  type_keys(tab, line[14..at])
  tab.press("tab")
  tab.press("shift+tab")
  finish_with(tab, line[at..])
  expect accuracies(tab) == [100]
}

test "Backspace takes off the last character, wherever the cursor is" {
  set_time_limit(120s)
  (tab, line) = begin_line()
  tab.press(each("home", "ctrl+a"))
  tab.press("backspace")
  expect tab.value(field).bytes == line[..13]
  finish_with(tab, line[13..])
  expect accuracies(tab) == [100]
}

test "neither a pause nor a moment away is recorded" {
  tab = open_tab("/")
  line = shown_line(tab)
  type_keys(tab, line.bytes[..1])
  match each("pause", "other tab", "shortcut", "other control") {
    "pause" => wait(2s)
    "shortcut" => tab.press("ctrl+b")
    "other tab" => {
      tab.hide()
      wait(400ms)
      tab.show()
    }
    else => {
      tab.focus("Another line")
      wait(400ms)
      tab.focus("Your copy")
    }
  }

  type_keys(tab, concat([line.bytes[1..], " "]))
  expect_one_pair_untimed(tab)
}

test "a pair that cursor keys split gains no time" {
  set_time_limit(120s)
  (tab, line) = begin_line()
  var at = 15
  while line[at - 1] == ' ' or line[at] == ' ' { at += 1 }
  type_keys(tab, line[14..at])
  for key in ["left", "right"] {
    wait(300ms)
    tab.press(key)
  }

  finish_with(tab, line[at..])
  expect_one_pair_untimed(tab)
}

test "a pair that Enter splits gains no time" {
  tab = open_tab("/")
  line = shown_line(tab).bytes
  type_keys(tab, line[..1])
  tab.press("enter")
  wait(600ms)
  finish_with(tab, line[1..])
  expect_one_pair_untimed(tab)
}

test "after a skipped letter, the caret keeps its place and just one letter is marked" {
  tab = open_tab("/")
  line = shown_line(tab)
  type_keys(tab, line.bytes[1..20])
  expect tab.count(css("#original .mistyped")) == 1
  expect tab.attribute(css("#original span:nth-child(21)"), "class")?.contains("caret") == true
  type_keys(tab, concat([line.bytes[20..], " "]))
  expect saved_profile(tab).scores[0].mistakes == [:skipped]
}

test "an extra key before the first letter is marked at that letter" {
  tab = open_tab("/")
  type_keys(tab, concat(["1", shown_line(tab).bytes[..9]]))
  expect tab.count(css("#original .mistyped")) == 1
  expect tab.count(css("#original .mistyped:first-child")) == 1
}

test "each kind of slip is marked in the line, wherever it comes" {
  set_time_limit(120s)
  tab = open_tab("/")
  start = shown_line(tab).bytes[..9]
  slip = Slip.all[each(0..5)]
  for at in 0..6 {
    keys = with_slip(start, slip, at)
    if keys == start { continue }  // It's a swap of a double letter.
    tab.press("escape")
    type_keys(tab, keys)
    expect tab.count(css("#original .mistyped")) == if slip == :swap { 2 } else { 1 }
  }
}

test "a mistake that's erased still counts, unless the line is started over" {
  tab = open_tab("/")
  type_keys(tab, "zz")
  tab.press("escape")
  type_keys(tab, "1")
  tab.press("backspace")
  copy_line(tab)
  expect saved_profile(tab).scores[0].mistakes == [:wrong]
}

test "a paste is turned down, a capital is forgiven, and Enter doesn't end a line early" {
  tab = open_tab("/")
  tab.paste("Your copy", shown_line(tab))
  expect tab.value("Your copy") == ""
  tab.type("Your copy", "Aé")
  tab.press("enter")
  expect tab.value("Your copy") == "a?" and tab.has_text(css(".hint"), "more of the line")
  expect saved_profile(tab).lines_typed == 0
  tab.press("s")
  expect tab.has_text(css(".hint"), "after the last word")
}

test "a paste changes nothing, and the hint says why until the next key" {
  set_time_limit(120s)
  (tab, line) = begin_line()
  usual_hint = tab.texts(css(".hint"))
  tab.paste(field, line[14..].utf8_lossy())
  expect tab.value(field).bytes == line[..14] and tab.texts(css(".hint")) == [must_type]
  tab.press(each("s", "backspace"))
  expect tab.texts(css(".hint")) == usual_hint
}

test "a cut or a drop changes nothing, and the hint says why until the next key" {
  set_time_limit(120s)
  (tab, line) = begin_line()
  tab.press("ctrl+a")
  if each(true, false) {
    tab.press("ctrl+x")
  } else {
    tab.add_file("line.txt", "text/plain", line)
    tab.drop_files(field, ["line.txt"])
  }

  expect tab.value(field).bytes == line[..14] and tab.texts(css(".hint")) == [must_type]
  tab.press("left")
  expect tab.has_text(css(".hint"), "after the last word")
}

test "a whole word is erased from the end, wherever the cursor is" {
  set_time_limit(120s)
  tab = open_in_chromium()
  type_keys(tab, "shed glad")
  tab.press(each("end", "home"))
  tab.press("ctrl+backspace")
  expect tab.value(field) == "shed "
}

table CursorKey | keys: Str {
  left          | "left"
  right         | "right"
  up            | "up"
  down          | "down"
  home          | "home"
  end           | "end"
  page_up       | "pageup"
  word_left     | "ctrl+left"
  select_left   | "shift+left"
  select_home   | "shift+home"
  select_all    | "ctrl+a"
}

table Spot     | x: F64 {
  start        | 2.0
  first_word   | 30.0
  later_word   | 150.0
  past_the_end | 1000.0
}

// Something that's done to the copy, and isn't typing.
type Detour =
  | key(CursorKey)
  | click(Spot)
  | double_click(Spot)
  | drag(Spot, Spot)
  | click_original
  | tab_away_and_back
  | delete
  | paste
  | cut

fn take_detour(tab: BrowserTab, detour: Detour) {
  wait(150ms)
  match detour {
    :key(key) => tab.press(key.keys)
    :click(spot) => click_copy_at(tab, spot.x)
    :double_click(spot) => {
      tab.point_at(field, spot.x, 20.0)
      tab.double_click(field)
    }
    :drag(from, to) => {
      tab.point_at(field, from.x, 20.0)
      tab.pointer_down()
      tab.point_at(field, to.x, 20.0)
      tab.pointer_up()
    }
    :click_original => tab.click(css("#original"))
    :tab_away_and_back => {
      tab.press("tab")
      tab.press("shift+tab")
    }
    :delete => tab.press("delete")
    :paste => tab.paste(field, "s")
    :cut => tab.press("ctrl+x")
  }
}

// One or two detours, perhaps Backspace, and then the two keys that are due.
data Turn { detour: Detour, another: Detour?, has_backspace: Bool }

fn all_detours() -> List<Detour> {
  var detours: List<Detour> = [:click_original, :tab_away_and_back, :delete, :paste, :cut]
  for key in CursorKey.all { detours.push(:key(key)) }
  for spot in Spot.all {
    detours.extend([:click(spot), :double_click(spot), :drag(:later_word, spot)])
  }

  detours
}

// Each detour comes before a key, before Backspace, and after another that's drawn at random.
fn drawn_turns() -> List<Turn> {
  var rng = random.new(1), turns = List<Turn>()
  detours = all_detours()
  for detour in detours {
    drawn = detours[rng.below(detours.size)]
    turns.push(Turn { detour, another: none, has_backspace: false })
    turns.push(Turn { detour, another: none, has_backspace: true })
    turns.push(Turn { detour: drawn, another: detour, has_backspace: rng.below(2) == 0 })
  }

  // These do the most harm to a selection.
  for another in [Detour.delete, :paste, :cut] {
    turns.push(Turn { detour: :key(:select_all), another, has_backspace: false })
  }

  rng.shuffle(edit turns)
  turns
}

test "no detour changes the copy, makes a mistake or is timed" {
  set_time_limit(120s)
  all_turns = drawn_turns()
  lines = all_turns.chunks(15).list()  // The shortest line has room for this many.
  turns = lines[each(0..lines.size)]
  (tab, line) = begin_line()

  // For each character of the copy, whether its key came straight after the one before it.
  var is_timed = List.filled(14, true)
  for turn in turns {
    take_detour(tab, turn.detour)
    if turn.another is some(detour) { take_detour(tab, detour) }
    expect tab.value(field).bytes == line[..is_timed.size]
    if turn.has_backspace {
      tab.press("backspace")
      _ = is_timed.pop()
      expect tab.value(field).bytes == line[..is_timed.size]
    }

    type_keys(tab, line[is_timed.size..is_timed.size + 2])
    is_timed.extend([false, true])
    expect tab.value(field).bytes == line[..is_timed.size]
  }

  finish_with(tab, line[is_timed.size..])
  is_timed.grow_by(line.size - is_timed.size, true)
  var expected = List<Text>()
  for at in 1..line.size {
    pair = line[at - 1..at + 1]
    if is_timed[at] and not pair.has(' ') { expected.push("{pair.utf8_lossy()} 100") }
  }

  times = saved_profile(tab).records.flat_map(it => it.gaps.map(gap => "{it.pair.letters()} {gap}"))
  expect accuracies(tab) == [100] and times.sorted() == expected.sorted()
}

// These are all that a test can press, but for those that erase or move the focus.
const keys_that_type_nothing = """
  enter insert delete contextmenu control alt meta left right up down home end pageup pagedown
  f1 f2 f3 f4 f5 f6 f7 f8 f9 f10 f11 f12
  """

test "nothing that a hand does between two letters is timed, unless it's to hold Shift" {
  set_time_limit(120s)
  tab = open_tab("/")
  line = shown_line(tab).bytes
  var asides: List<Text> = ["shift", "wheel", "touch"]
  for key in keys_that_type_nothing.words() { asides.push(key) }

  var expected = List<Text>()
  for at, key in line {
    if at > 0 and line[at - 1] != ' ' and key != ' ' {
      aside = asides.pop()
      match aside {
        none => {}
        some("wheel") => tab.scroll_by(css("h1"), 0.0, 10.0)
        some("touch") => {
          tab.finger_down(css("h1"), 5.0, 5.0)
          tab.cancel_touch()  // A browser does this when the finger begins to scroll.
        }
        some(other) => tab.press(other)
      }

      if aside is none | some("shift") { expected.push(line[at - 1..at + 1].utf8_lossy()) }
    }

    type_keys(tab, [key])
  }

  tab.press("space")
  timed = saved_profile(tab).records.flat_map(it => it.gaps.map(_ => it.pair.letters()))
  expect asides.is_empty() and accuracies(tab) == [100] and timed.sorted() == expected.sorted()
}
