import ./typing

fn timed(letters: Str, gaps: List<Gap>) -> Record { Record { pair: typing.pair(letters), gaps } }

fn pace_of(gaps: List<Gap>) -> Pace { timed("ed", gaps).standing(100).pace }

test "a pair is slow once most of three or more tries are a quarter over the usual" {
  expect pace_of([125, 90, 125]) == :slow
  expect pace_of([124, 124, 124]) == :steady
  expect pace_of([300, 300]) == :suspect
  expect pace_of([100]) == :unknown and pace_of([]) == :unknown
}

test "hesitations don't make a pair slow" {
  expect pace_of([100, 1500, 100]) == :steady
  expect pace_of([100, 1500, 1500, 100]) == :steady
}

test "old times and old slips are forgotten" {
  var record = timed("ed", [])
  for _ in 0..50 {
    record.add(Try { pair: record.pair, gap: 300, has_tripped: true })
  }

  for _ in 0..4 {
    record.add(Try { pair: record.pair, gap: 100, has_tripped: false })
  }

  expect record.standing(100).is_slow()
  record.add(Try { pair: record.pair, gap: 100, has_tripped: false })
  expect not record.standing(100).is_slow() and record.slips() == 7
}

test "pairs are ranked by their lag and their slips together" {
  ranked = standings([
    timed("he", [100, 100, 100, 100, 100, 100, 100]),
    timed("ed", [140, 140, 140]),
    Record { ..timed("ie", [130, 130, 130]), tries: [true, false, true] },
    Record { ..timed("ki", []), tries: [true] },
  ])

  expect ranked.map(it => "{it.pair.letters()} {it.weakness()}")
    == ["ie 60", "ed 40", "he 0", "ki 0"]
}
