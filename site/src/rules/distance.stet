// What it means for two things to be some distance apart. Only the prover reads this file. It calls
// nothing in geometry.stet, so that a slip there can't change the claims too.
import ./geometry { Point, Segment }

// Rounding grows with the numbers, so the claims are about points within this many feet of the
// site's middle, each way. The site itself ends at 1,500.
pub const proved_reach = 10_000.0

pub spec fn is_in_reach(point: Point) -> Bool {
  point.x.abs() <= proved_reach and point.y.abs() <= proved_reach
}

pub spec fn has_ends_in_reach(line: Segment) -> Bool {
  is_in_reach(line.from) and is_in_reach(line.to)
}

pub spec fn diagonal(x: F64, y: F64) -> F64 { (x * x + y * y).sqrt() }

pub spec fn apart(a: Point, b: Point) -> F64 { diagonal(b.x - a.x, b.y - a.y) }

// How far along a line a point is. As it goes from 0 to 1, it names every point of that line.
pub type Share = F64 where 0.0 <= it <= 1.0

pub spec fn between(a: F64, b: F64, share: F64) -> F64 { a + (b - a) * share }

pub spec fn point_on(line: Segment, share: F64) -> Point {
  Point { x: between(line.from.x, line.to.x, share), y: between(line.from.y, line.to.y, share) }
}

// It's positive to the right of the line, and negative to its left.
pub spec fn side(line: Segment, point: Point) -> F64 {
  -(line.to.y - line.from.y) * (point.x - line.from.x)
    + (line.to.x - line.from.x) * (point.y - line.from.y)
}

// Each has an end on either side of the other.
pub spec fn are_crossed(one: Segment, other: Segment) -> Bool {
  side(one, other.from) * side(one, other.to) < 0.0
    and side(other, one.from) * side(other, one.to) < 0.0
}

// No point of one line is nearer than `margin` to any point of the other, to a sixteenth of an
// inch.
pub spec fn stay_apart(one: Segment, other: Segment, margin: F64) -> Bool {
  every here: Share {
    every there: Share {
      margin <= apart(point_on(one, here), point_on(other, there)) + 0.005
    }
  }
}

// Somewhere the two lines are just this far apart.
pub spec fn have_gap(one: Segment, other: Segment, gap: F64) -> Bool {
  (gap == 0.0 and are_crossed(one, other))
    or passes(one, other.from, gap)
    or passes(one, other.to, gap)
    or passes(other, one.from, gap)
    or passes(other, one.to, gap)
}

spec fn passes(line: Segment, point: Point, gap: F64) -> Bool {
  any share: Share { gap == apart(point_on(line, share), point) }
}
