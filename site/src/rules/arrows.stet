// The geometry of the keyboard diagram: where the keys go, and which arrows join them.
import ./costs { Usage }
import ./keyboard { Place }
import ./pairs { Pair }
import ./records { Standing }

pub const key_pitch = 64.0

// More than these would be a tangle.
const slow_shown = 8
const caught_up_shown = 3

pub data Point { x: F64, y: F64 }

pub fn center(place: Place) -> Point {
  Point { x: F64(place.quarters()) / 4.0 * key_pitch, y: F64(Int(place.row)) * key_pitch }
}

fn Point.moved(self, x: F64, y: F64) -> Point { Point { x: @x + x, y: @y + y } }

fn Point.distance_to(self, other: Point) -> F64 { (other.x - @x).hypot(other.y - @y) }

// Faces the target, goes some way ahead, and then steps to the left.
fn Point.toward(self, target: Point, ahead: F64, left: F64 = 0.0) -> Point {
  distance = @distance_to(target)
  (x, y) = ((target.x - @x) / distance, (target.y - @y) / distance)
  @moved(x * ahead + y * left, y * ahead - x * left)
}

fn Point.text(self) -> Text { "{@x.to_fixed(1)},{@y.to_fixed(1)}" }

// The width levels off without ever stopping, so even the slowest pair thins as it improves.
fn width_for(lag: Int) -> F64 {
  excess = F64(max(lag, 0))
  1.5 + 20.0 * excess / (excess + 150.0)
}

// The shaft and the head are SVG paths.
pub data Arrow { key pair: Pair, is_slow: Bool, width: F64, widest: F64, shaft: Text, head: Text }

pub fn of(standings: [Standing], usage: Usage? = none) -> List<Arrow> {
  var slow = standings.filter(it => it.is_slow()).sorted_by(it => -it.lag)
  if usage is some(mine) { slow.sort_by(it => -mine.cost(it)) }
  var caught_up = standings.filter(it => it.has_caught_up()).sorted_by(it => -it.worst_lag)
  slow.truncate(slow_shown)
  caught_up.truncate(caught_up_shown)
  shown = caught_up + slow
  chosen = choose_bows(shown)
  shown.map(it => arrow(it, chosen.get(it.pair) else panic("each pair has a bow")))
}

fn arrow(standing: Standing, bow: F64) -> Arrow {
  (tail, out, back, tip) = curve(standing.pair, bow)
  width = width_for(standing.lag)
  (length, spread) = (7.0 + width, 3.0 + width * 0.8)
  neck = tip.toward(back, length - 1.0)
  barbs = [spread, -spread].map(left => tip.toward(back, length, left: left).text())
  Arrow {
    pair: standing.pair,
    is_slow: standing.is_slow(),
    width,
    widest: width_for(standing.worst_lag),
    shaft: "M{tail.text()} C{out.text()} {back.text()} {neck.text()}",
    head: "M{tip.text()} L{barbs[0]} L{barbs[1]} Z",
  }
}

// Both ends stop short of the letters.
fn curve(pair: Pair, bow: F64) -> (Point, Point, Point, Point) {
  (from, to) = (center(pair.start()), center(pair.end()))
  (out, back) = bends(from, to, bow)
  (from.toward(out, 13.0), out, back, to.toward(back, 12.0))
}

// A curve's two control points. A double letter makes a loop.
fn bends(from: Point, to: Point, bow: F64) -> (Point, Point) {
  if from == to { return (from.moved(-42.0, -52.0), from.moved(42.0, -52.0)) }
  distance = from.distance_to(to)
  (ahead, left) = (distance * 0.2 + 16.0, bow * (distance * 0.14 + 6.0))
  (from.toward(to, ahead, left: left), to.toward(from, ahead, left: -left))
}

// How far an arrow may bow to its left. The first is the usual one, which keeps "ed" off "de".
const bows = [1.0, -1.0, 0.0, 1.8, -1.8, 0.5, -0.5, 2.6, -2.6]

// An arrow is followed in steps of this length, and wants this much clear beside it.
const step = 10.0
const clearance = 4.0

// A place that an arrow covers.
data Dot { middle: Point, radius: F64 }

// Each arrow in turn takes the bow that keeps it clearest of the others, so that none merge.
fn choose_bows(shown: [Standing]) -> Map<Pair, F64> {
  // The longest go first, whatever their rank, so that a change of rank moves none.
  turns = shown.sorted_by(it => {
    (-(it.pair.start().quarters() - it.pair.end().quarters()).abs(), it.pair.letters())
  })

  // In the second round, each also sees those that came after it.
  var chosen = Map<Pair, F64>(), covered = turns.map(_ => List<Dot>())
  for _ in 0..2 {
    for at, standing in turns {
      covered[at] = []
      bow = clearest_bow(standing, covered)
      covered[at] = dots(standing, bow)
      chosen[standing.pair] = bow
    }
  }

  chosen
}

fn clearest_bow(standing: Standing, others: [List<Dot>]) -> F64 {
  // Another bow has to gain more than a brush with one arrow.
  var best = bows[0], least = crowding(dots(standing, best), others) - 0.5
  for bow in bows[1..] {
    if least <= 0.0 { break }

    // A straight arrow along a row would strike out its letters.
    if bow == 0.0 and standing.pair.start().row == standing.pair.end().row { continue }
    path = dots(standing, bow)
    if not path.all(dot => dot.is_on_keyboard()) { continue }
    crowded = crowding(path, others)
    if crowded < least { (best, least) = (bow, crowded) }
  }

  best
}

fn Dot.is_on_keyboard(self) -> Bool {
  -0.5 * key_pitch <= @middle.x and -0.6 * key_pitch <= @middle.y <= 2.5 * key_pitch
}

// It's 0 if the dot is clear of the path, and 1 if it's right on it.
fn Dot.depth_in(self, path: [Dot]) -> F64 {
  var nearest = 1.0
  for other in path {
    (x, y) = (other.middle.x - @middle.x, other.middle.y - @middle.y)
    reach = @radius + other.radius + clearance
    nearest = min(nearest, (x * x + y * y) / (reach * reach))
  }

  1.0 - nearest.sqrt()
}

// Each overlap is squared, since it's far worse to run along one arrow than to cross several.
fn crowding(path: [Dot], others: [List<Dot>]) -> F64 {
  others.map(other => path.map(dot => dot.depth_in(other)).sum()).map(it => it * it).sum()
}

fn dots(standing: Standing, bow: F64) -> List<Dot> {
  (tail, out, back, tip) = curve(standing.pair, bow)
  width = width_for(max(standing.lag, standing.worst_lag))
  steps = (tail.distance_to(tip) / step).to_int_clamped(6, 60)
  List.filled_by(steps + 1, at => {
    (t, u) = (F64(at) / F64(steps), F64(steps - at) / F64(steps))
    (a, b, c, d) = (u * u * u, 3.0 * u * u * t, 3.0 * u * t * t, t * t * t)
    middle = Point {
      x: a * tail.x + b * out.x + c * back.x + d * tip.x,
      y: a * tail.y + b * out.y + c * back.y + d * tip.y,
    }

    // The head is wider than the shaft.
    Dot { middle, radius: if at >= steps - 2 { width } else { width / 2.0 } }
  })
}
