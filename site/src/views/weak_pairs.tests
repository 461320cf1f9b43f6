import test_tabs { BrowserTab, css, open_tab, wait }
import ../at_the_page {
  copy_line, give_text, known_typist, open_with, remove_text, saved_profile, shown_line, type_keys,
  writer,
}
import ../rules/profile { Profile }
import ../rules/samples { among_steady, eight_words, record, short_text }

with test_tabs

fn width(tab: BrowserTab, letters: Str, part: Str = "shaft") -> F64 {
  text = tab.attribute(css("[data-pair={letters}] .{part}"), "stroke-width")
  text?.to_float() else panic("the arrow has no width")
}

test "the weak pairs are listed, worst first, with what's wrong" {
  tab = open_with(known_typist())
  expect tab.texts(css(".weak-pairs .pair")) == ["ed", "br", "ie"]
  expect tab.texts(css(".trouble")) == ["100% slower", "50% slower", "2 slips in 3 tries"]
  expect tab.texts(css(".weak-pairs small"))
    == ["left middle, twice running", "left index, twice running", "right middle to left middle"]
}

test "an arrow is as thick as its pair is slow, and points at the second key" {
  tab = open_with(known_typist())
  expect tab.count(css(".arrow")) == 3 and tab.attribute(css(".caught-up"), "data-pair") == "un"
  expect ["ed", "br", "un"].map(letters => width(tab, letters)) == [9.5, 6.5, 1.5]
  expect width(tab, "br", part: "widest") == 11.5

  // The middle of D is at 144, 64.
  head = tab.attribute(css("[data-pair=ed] .head"), "d") else ""
  tip = head.cut(' ').0.replace("M", "").split(',').list().filter_map(it => it.to_float())
  expect (tip[0] - 144.0).hypot(tip[1] - 64.0) < 13.0

  tab.hover("Drill br")
  expect tab.count(css(".faded")) == 2 and tab.count(css("[data-pair=br].faded")) == 0
}

test "the keyboard's focus picks out an arrow, as the pointer does" {
  tab = open_with(known_typist())
  tab.focus("Drill br")
  expect tab.count(css(".faded")) == 2 and tab.count(css("[data-pair=br].faded")) == 0
  tab.focus("Your copy")
  expect tab.count(css(".faded")) == 0
}

test "drilling a pair fills the lines with it, and thins its arrow" {
  tab = open_with(known_typist())
  tab.click("Drill ed")
  expect shown_line(tab).words().list().count(word => word.contains("ed")) >= 4
  expect tab.texts(css(".in-focus")).join("").replace("ed", "") == ""
  copy_line(tab)
  expect width(tab, "ed") == 1.5 and width(tab, "ed", part: "widest") == 9.5
  expect tab.texts(css(".focus .pair")) == ["ed"]
  tab.click("Stop drilling")
  expect tab.texts(css(".focus .pair")).sorted() == ["br", "ie"]
}

test "only introduced keys are lit, and only their pairs can be drilled" {
  tab = open_with(Profile { ..known_typist(), lesson: :bv })
  tab.click("Drill br")
  tab.click("Fewer keys")
  expect tab.texts(css(".introduced")).join("") == "wertyuiopasdfghjklcnm"
  expect not tab.is_visible("Drill br") and not tab.is_visible("Stop drilling")
  expect not shown_line(tab).contains("b")
}

test "a pair that's both error-prone and a suspect is named once" {
  set_time_limit(120s)
  tab = open_tab("/")
  give_text(tab, "{eight_words} ".repeat(15))
  line = shown_line(tab)
  for at, key in concat([line, " "]) {
    if at > 0 and line.bytes[at - 1..].starts_with("sk") { wait(100ms) }
    type_keys(tab, [key])
  }

  type_keys(tab, shown_line(tab).replace("sk", "sj") + " ")
  expect tab.texts(css(".focus")) == ["This line works on sk"]
}

fn listed_pairs(tab: BrowserTab) -> Text { tab.texts(css(".weak-pairs .pair")).join(" ") }

fn costs_shown(tab: BrowserTab) -> Text {
  tab.texts(css(".cost, .total")).join(", ").replace(" s per 1,000 words", "")
}

fn offers_a_text(tab: BrowserTab) -> Bool { tab.has_text(css(".weak-pairs"), "under My text") }

test "with a text the list goes by cost, after a reload and in a second tab too" {
  (tab, other) = (open_with(writer()), open_tab("/"))
  expect listed_pairs(tab) == "oz zz er th" and costs_shown(tab) == "" and offers_a_text(tab)
  give_text(tab, short_text)
  expect tab.is_visible("32.0 s per 1,000 words")
  if each(false, true) { tab.reload() }
  for it in [tab, other] {
    expect listed_pairs(it) == "th er zz oz" and not offers_a_text(it)
    expect costs_shown(it) == "32.0, 19.0, 2.0, 0.0, All pairs together: 53.0"
  }

  remove_text(tab)
  for it in [tab, other] {
    expect listed_pairs(it) == "oz zz er th" and costs_shown(it) == ""
  }

  expect saved_profile(tab) == writer()
}

test "slips add to a pair's cost, whether or not it's slow" {
  tab = open_with(writer(has_slips: true))
  give_text(tab, short_text)
  expect listed_pairs(tab) == "er th ku zz oz"
  expect costs_shown(tab) == "66.5, 32.0, 18.0, 2.0, 0.0, All pairs together: 118.5"
}

test "common pairs take the places of slower ones, and the total has those that aren't listed" {
  rare = ["oz", "ze", "az", "iz", "zz", "za"].map(letters => record(letters, 200))
  common = ["th", "he", "er", "ot"].map(letters => record(letters, 140))
  tab = open_with(Profile { ..writer(), records: among_steady(rare + common) })
  give_text(tab, short_text)
  expect listed_pairs(tab) == "th he er ot iz"
  expect costs_shown(tab) == "32.0, 32.0, 15.2, 8.0, 2.0, All pairs together: 93.2"
}

test "the example shows no costs" {
  tab = open_tab("/")
  example = listed_pairs(tab)
  give_text(tab, "mission lesson ".repeat(50))
  expect listed_pairs(tab) == example and costs_shown(tab) == ""
  tab.press("s")
  expect listed_pairs(tab) == "" and costs_shown(tab) == "All pairs together: 0.0"
}

test "the costliest slow pairs get the arrows, which are still as thick as they're slow" {
  rare = ["oz", "ze", "az", "ix", "xt", "qu", "zy", "zz"].map(letters => record(letters, 200))
  tab = open_with(Profile { ..writer(), records: among_steady(rare + [record("th", 150)]) })
  expect tab.count(css(".arrow")) == 8 and tab.count(css("[data-pair=th]")) == 0
  give_text(tab, short_text)
  expect tab.count(css(".arrow")) == 8 and tab.count(css("[data-pair=zy]")) == 0
  expect ["th", "zz", "oz"].map(letters => width(tab, letters)) == [6.5, 9.5, 9.5]
}
