// The geometry of the keyboard diagram: where the keys go, and which arrows join them.
import ./costs { Usage }
import ./keyboard { Place }
import ./pairs { Pair }
import ./records { Standing }

pub const key_pitch = 64.0

// More than these would be a tangle.
const slow_shown = 8
const caught_up_shown = 3

pub data Point { x: F64, y: F64 }

pub fn center(place: Place) -> Point {
  Point { x: F64(place.quarters()) / 4.0 * key_pitch, y: F64(Int(place.row)) * key_pitch }
}

fn Point.moved(self, x: F64, y: F64) -> Point { Point { x: @x + x, y: @y + y } }

fn Point.distance_to(self, other: Point) -> F64 { (other.x - @x).hypot(other.y - @y) }

// Faces the target, goes some way ahead, and then steps to the left.
fn Point.toward(self, target: Point, ahead: F64, left: F64 = 0.0) -> Point {
  distance = @distance_to(target)
  (x, y) = ((target.x - @x) / distance, (target.y - @y) / distance)
  @moved(x * ahead + y * left, y * ahead - x * left)
}

fn Point.text(self) -> Text { "{@x.to_fixed(1)},{@y.to_fixed(1)}" }

// The width levels off without ever stopping, so even the slowest pair thins as it improves.
fn width_for(lag: Int) -> F64 {
  excess = F64(max(lag, 0))
  1.5 + 20.0 * excess / (excess + 150.0)
}

// The shaft and the head are SVG paths.
pub data Arrow { key pair: Pair, is_slow: Bool, width: F64, widest: F64, shaft: Text, head: Text }

pub fn of(standings: [Standing], usage: Usage? = none) -> List<Arrow> {
  var slow = standings.filter(it => it.is_slow()).sorted_by(it => -it.lag)
  if usage is some(mine) { slow.sort_by(it => -mine.cost(it)) }
  var caught_up = standings.filter(it => it.has_caught_up()).sorted_by(it => -it.worst_lag)
  slow.truncate(slow_shown)
  caught_up.truncate(caught_up_shown)
  (caught_up + slow).map(arrow)
}

fn arrow(standing: Standing) -> Arrow {
  (from, to) = (center(standing.pair.start()), center(standing.pair.end()))
  (out, back) = bends(from, to)
  width = width_for(standing.lag)

  // Both ends stop short of the letters.
  (tail, tip) = (from.toward(out, 13.0), to.toward(back, 12.0))
  (length, spread) = (7.0 + width, 3.0 + width * 0.8)
  neck = tip.toward(back, length - 1.0)
  barbs = [spread, -spread].map(left => tip.toward(back, length, left: left).text())
  Arrow {
    pair: standing.pair,
    is_slow: standing.is_slow(),
    width,
    widest: width_for(standing.worst_lag),
    shaft: "M{tail.text()} C{out.text()} {back.text()} {neck.text()}",
    head: "M{tip.text()} L{barbs[0]} L{barbs[1]} Z",
  }
}

// A curve's two control points. It bows to its left, so that "ed" and "de" don't cover each other,
// and a double letter makes a loop.
fn bends(from: Point, to: Point) -> (Point, Point) {
  if from == to { return (from.moved(-42.0, -52.0), from.moved(42.0, -52.0)) }
  distance = from.distance_to(to)
  (ahead, bow) = (distance * 0.2 + 16.0, distance * 0.14 + 6.0)
  (from.toward(to, ahead, left: bow), to.toward(from, ahead, left: -bow))
}
