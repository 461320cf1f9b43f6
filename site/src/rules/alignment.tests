fn mistakes(line: Str, typed: Str, is_finished: Bool = true) -> List<Text> {
  steps = Copying { line: line.bytes, typed: typed.bytes, is_finished }.align()
  steps.filter(step => step.is_mistake()).map(step => "{step.kind.name} at {step.line_at}")
}

test "each kind of mistake is told from the others" {
  expect mistakes("the field", "the field").is_empty()
  expect mistakes("the field", "the feild") == ["swapped at 5"]
  expect mistakes("the field", "te field") == ["skipped at 1"]
  expect mistakes("the field", "thhe field") == ["doubled at 2"]
  expect mistakes("the field", "thr field") == ["neighbor at 2"]
  expect mistakes("the field", "thp field") == ["wrong at 2"]
  expect mistakes("the field", "thxe field") == ["extra at 2"]
}

test "spaces and double letters are aligned like any others" {
  expect mistakes("a hill side", "ahill side") == ["skipped at 1"]
  expect mistakes("a hill side", "a hil side") == ["skipped at 5"]
  expect mistakes("a hill side", "a hilll side") == ["doubled at 6"]
  expect mistakes("a hill side", "a hills ide") == ["swapped at 6"]
}

test "a skip and a later double are two mistakes, though they shift all that's between" {
  expect mistakes("she sailed ahead", "se sailed aheead") == ["skipped at 1", "doubled at 14"]
}

test "the rest of an unfinished line hasn't been skipped" {
  expect mistakes("the field", "", is_finished: false).is_empty()
  expect mistakes("the field", "te fi", is_finished: false) == ["skipped at 1"]
  expect mistakes("the field", "the fie") == ["skipped at 7", "skipped at 8"]
}

// The textbook's edit distance with swaps, which shares no code with the alignment.
fn distance(a: [u8], b: [u8]) -> Int {
  if a.is_empty() or b.is_empty() { return a.size + b.size }
  if a[0] == b[0] { return distance(a[1..], b[1..]) }
  var rest = min(distance(a[1..], b[1..]), min(distance(a[1..], b), distance(a, b[1..])))
  if a.size > 1 and b.size > 1 and a[0] == b[1] and a[1] == b[0] {
    rest = min(rest, distance(a[2..], b[2..]))
  }

  rest + 1
}

// With so few letters, swaps, doubles and neighbors all come up often.
type Letter = u8 where 'd' <= it <= 'g'
type Letters = List<Letter> where it.size <= 7

test "the number of mistakes is the edit distance" (line: Letters, typed: Letters) {
  (a, b) = (line.map(it => u8(it)), typed.map(it => u8(it)))
  expect mistakes(a.utf8_lossy(), b.utf8_lossy()).size == distance(a, b)
}
