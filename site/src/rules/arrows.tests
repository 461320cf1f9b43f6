import ./typing

test "of too many slow pairs, the slowest get the arrows" {
  standings = List.filled_by(10, n => {
    pair = Pair { from: 'a', to: u8('a' + n) }
    Standing { pair, gap: 200, lag: 30 + 40 * n, pace: :slow, slips: 0, tries: 3, worst_lag: 400 }
  })

  drawn = of(standings)
  expect drawn.map(it => it.pair.letters()) == ["aj", "ai", "ah", "ag", "af", "ae", "ad", "ac"]
  for at in 1..drawn.size { expect drawn[at].width < drawn[at - 1].width }
}

fn slow_pair(letters: Str, lag: Int) -> Standing {
  Standing {
    pair: typing.pair(letters),
    gap: 100 + lag,
    lag,
    pace: :slow,
    slips: 0,
    tries: 3,
    worst_lag: lag,
  }
}

// Reads a shaft's path back, and follows it in 50 steps.
fn points_along(drawn: Arrow) -> List<Point> {
  corners = drawn.shaft.replace("M", "").replace("C", "").words().list().map(text => {
    numbers = text.split(',').list().filter_map(it => it.to_float())
    Point { x: numbers[0], y: numbers[1] }
  })

  List.filled_by(51, at => {
    t = F64(at) / 50.0
    var points = corners
    while points.size > 1 {
      points = List.filled_by(points.size - 1, n => {
        points[n].moved((points[n + 1].x - points[n].x) * t, (points[n + 1].y - points[n].y) * t)
      })
    }

    points[0]
  })
}

// How many of an arrow's 50 steps touch another arrow. Two that leave one key may touch at the
// start.
fn merged_points(one: Arrow, drawn: [Arrow]) -> Int {
  others = drawn.filter(it => it.pair != one.pair).map(it => (points_along(it), it.width))
  points_along(one)[1..].count(point => {
    others.any(((path, width)) => path.any(it => it.distance_to(point) < (width + one.width) / 2.0))
  })
}

test "iz, oz and ix keep apart all the way, whether thin or thick" {
  lags = [25, 60, 100, 200]
  drawn = of([
    slow_pair("iz", lags[each(0..4)]),
    slow_pair("oz", lags[each(0..4)]),
    slow_pair("ix", lags[each(0..4)]),
  ])

  expect drawn.all(it => merged_points(it, drawn) == 0)
}

test "three long arrows between the same parts of the keyboard are clear for most of their way" {
  starts = ["iop", "jkl", "unm"][each(0..3)]
  ends = ["zxc", "qwe", "asd"][each(0..3)]
  var trio = [(0, 0), (1, 0), (0, 1)].map(((from, to)) => [starts[from], ends[to]].utf8_lossy())
  if each(false, true) { trio = trio.map(it => it.bytes.reversed().utf8_lossy()) }
  drawn = of(trio.map(letters => slow_pair(letters, 100)))
  expect drawn.all(it => merged_points(it, drawn) <= 10)
}

test "an arrow that's in no other's way keeps its usual bow" {
  (alone, far_off) = (slow_pair("ed", 50), slow_pair("ol", 50))
  expect of([alone, far_off]) == [arrow(alone, 1.0), arrow(far_off, 1.0)]
}

test "a pair stays off its reverse in a crowded corner" {
  drawn =
    of(["oz", "iz", "ix", "ox", "ze", "az", "za", "zz"].map(letters => slow_pair(letters, 100)))
  both_ways = drawn.filter(it => it.pair.letters() is "az" | "za")
  expect both_ways.all(it => merged_points(it, both_ways) <= 10)
}
