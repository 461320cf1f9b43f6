import ./typing { attempt_at }

fn gaps(keys: Str) -> List<Int> {
  attempt_at("field", keys).strokes.map(stroke => stroke.gap else 0)
}

fn erased(keys: Str) -> List<Text> {
  attempt_at("the field", keys).erased().map(it => "{it.step.kind.name} at {it.step.line_at}")
}

test "each key is timed from the one before" { expect gaps("fi++eld") == [0, 100, 300, 100, 100] }

test "a key isn't timed after a pause, time away or Backspace, and the next one is" {
  expect gaps("fi_eld") == [0, 100, 0, 100, 100]
  expect gaps("fi^eld") == [0, 100, 0, 100, 100]
  expect gaps("fix<eld") == [0, 100, 0, 100, 100]
}

test "a pause is anything over a second and a half" {
  var attempt = Attempt("the")
  attempt.press('t', 0)
  attempt.press('h', 1500)
  attempt.press('e', 3001)
  expect attempt.strokes[1].gap == 1500 and attempt.strokes[2].gap is none
}

test "a skip is one mistake, however much is erased to mend it" {
  expect erased("te fie<<<<<he field") == ["skipped at 1"]
  expect erased("te fie<<ie<<<<<he fi<<field") == ["skipped at 1"]
  expect erased("te fie<<<<<<") == ["skipped at 1"]
}

test "erasing counts neither good letters nor a mistake that's still there" {
  expect erased("the fi<<<< field").is_empty()
  expect erased("teh fi<<field").is_empty()
}

test "a leading space is ignored, and a held key stops filling the line" {
  expect attempt_at("the", "  t").typed() == "t"
  held = attempt_at("the field", "t".repeat(99))
  expect held.strokes.size == 29 and held.is_full()
}
