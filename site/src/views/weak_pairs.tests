import test_tabs { BrowserTab, css }
import ../at_the_page { copy_line, known_typist, open_with, shown_line }
import ../rules/profile { Profile }

with test_tabs

fn width(tab: BrowserTab, letters: Str, part: Str = "shaft") -> F64 {
  text = tab.attribute(css("[data-pair={letters}] .{part}"), "stroke-width")
  text?.to_float() else panic("the arrow has no width")
}

test "the weak pairs are listed, worst first, with what's wrong" {
  tab = open_with(known_typist())
  expect tab.texts(css(".weak-pairs .pair")) == ["ed", "br", "ie"]
  expect tab.texts(css(".trouble")) == ["100% slower", "50% slower", "2 slips in 3 tries"]
  expect tab.texts(css(".weak-pairs small"))
    == ["left middle, twice running", "left index, twice running", "right middle to left middle"]
}

test "an arrow is as thick as its pair is slow, and points at the second key" {
  tab = open_with(known_typist())
  expect tab.count(css(".arrow")) == 3 and tab.attribute(css(".caught-up"), "data-pair") == "un"
  expect ["ed", "br", "un"].map(letters => width(tab, letters)) == [9.5, 6.5, 1.5]
  expect width(tab, "br", part: "widest") == 11.5

  // The middle of D is at 144, 64.
  head = tab.attribute(css("[data-pair=ed] .head"), "d") else ""
  tip = head.cut(' ').0.replace("M", "").split(',').list().filter_map(it => it.to_float())
  expect (tip[0] - 144.0).hypot(tip[1] - 64.0) < 13.0

  tab.hover("Drill br")
  expect tab.count(css(".faded")) == 2 and tab.count(css("[data-pair=br].faded")) == 0
}

test "the keyboard's focus picks out an arrow, as the pointer does" {
  tab = open_with(known_typist())
  tab.focus("Drill br")
  expect tab.count(css(".faded")) == 2 and tab.count(css("[data-pair=br].faded")) == 0
  tab.focus("Your copy")
  expect tab.count(css(".faded")) == 0
}

test "drilling a pair fills the lines with it, and thins its arrow" {
  tab = open_with(known_typist())
  tab.click("Drill ed")
  expect shown_line(tab).words().list().count(word => word.contains("ed")) >= 4
  expect tab.texts(css(".in-focus")).join("").replace("ed", "") == ""
  copy_line(tab)
  expect width(tab, "ed") == 1.5 and width(tab, "ed", part: "widest") == 9.5
  expect tab.texts(css(".focus .pair")) == ["ed"]
  tab.click("Stop drilling")
  expect tab.texts(css(".focus .pair")).sorted() == ["br", "ie"]
}

test "only introduced keys are lit, and only their pairs can be drilled" {
  tab = open_with(Profile { ..known_typist(), lesson: :bv })
  tab.click("Drill br")
  tab.click("Fewer keys")
  expect tab.texts(css(".introduced")).join("") == "wertyuiopasdfghjklcnm"
  expect not tab.is_visible("Drill br") and not tab.is_visible("Stop drilling")
  expect not shown_line(tab).contains("b")
}
