import ./lesson
import ./profile { Score }
import ./stock

// Presses a key every 100 ms, with an interruption before every fifth.
fn scores_after(line: Line, keys: [u8], last_key: LastKey = :space) -> List<Score>? {
  var history = List<Event>()
  for at, key in keys {
    if at % 5 == 0 { history.push(:interruption) }
    history.push(:key(key, 100 * at))
  }

  play(Profile {}, line, history, last_key)?.scores
}

test "an exact copy is saved at the space after it, and at no other" {
  line = composer.compose(stock.of(lesson.last), [], none, each(0..3))
  keys = line.text.bytes
  expect scores_after(line, keys)
    == some([Score { words_a_minute: 120, accuracy: 100, mistakes: [] }])
  expect scores_after(line, keys.cut_last(' ').0) is none
  expect scores_after(line, concat([keys, " "])) is none
}

test "an exact copy is saved at Enter, and one that's two letters short isn't" {
  line = composer.compose(stock.of(lesson.last), [], none, each(0..3))
  keys = line.text.bytes
  expect scores_after(line, keys, last_key: :enter) == scores_after(line, keys)
  expect scores_after(line, keys[..keys.size - 2], last_key: :enter) is none
}
