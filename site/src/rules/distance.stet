// What it means for two things to be some distance apart. Only the prover reads this file. It calls
// nothing in geometry.stet, so that a slip there can't change the claims too.
import ./geometry { Point, Segment }

// Rounding grows with the numbers, so the claims are about points within this many feet of the
// site's middle, each way. The site itself ends at 1,500.
pub const proved_reach = 10_000.0

pub spec fn is_in_reach(point: Point) -> Bool {
  point.x.abs() <= proved_reach and point.y.abs() <= proved_reach
}

pub spec fn has_ends_in_reach(line: Segment) -> Bool {
  is_in_reach(line.from) and is_in_reach(line.to)
}

pub spec fn diagonal(x: F64, y: F64) -> F64 { (x * x + y * y).sqrt() }

pub spec fn apart(a: Point, b: Point) -> F64 { diagonal(b.x - a.x, b.y - a.y) }

// How far along a line a point is. As it goes from 0 to 1, it names every point of that line.
pub type Share = F64 where 0.0 <= it <= 1.0

pub spec fn between(a: F64, b: F64, share: F64) -> F64 { a + (b - a) * share }

pub spec fn point_on(line: Segment, share: F64) -> Point {
  Point { x: between(line.from.x, line.to.x, share), y: between(line.from.y, line.to.y, share) }
}
