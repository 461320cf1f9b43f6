import ./lesson
import ./profile { Score }

// Presses a key every 100 ms, with an interruption before every fifth.
fn scores_after(line: Line, keys: [u8]) -> List<Score>? {
  var history = List<Event>()
  for at, key in keys {
    if at % 5 == 0 { history.push(:interruption) }
    history.push(:key(key, 100 * at))
  }

  play(Profile {}, line, history)?.scores
}

test "an exact copy is saved at the space after it, and at no other" {
  line = composer.compose(lesson.last, [], none, each(0..3))
  keys = line.text.bytes
  expect scores_after(line, keys)
    == some([Score { words_a_minute: 120, accuracy: 100, mistakes: [] }])
  expect scores_after(line, keys.cut_last(' ').0) is none
  expect scores_after(line, concat([keys, " "])) is none
}
