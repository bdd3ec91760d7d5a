// What it means for two things to be some distance apart. Only the prover reads this file. It calls
// nothing in geometry.stet, so that a slip there can't change the claims too.
import ./geometry { Bounds, Outline, Point, Segment }

// Rounding grows with the numbers, so the claims are about points within this many feet of the
// site's middle, each way. The site itself ends at 1,500.
pub const proved_reach = 10_000.0

pub spec fn is_in_reach(point: Point) -> Bool {
  point.x.abs() <= proved_reach and point.y.abs() <= proved_reach
}

pub spec fn has_ends_in_reach(line: Segment) -> Bool {
  is_in_reach(line.from) and is_in_reach(line.to)
}

pub spec fn diagonal(x: F64, y: F64) -> F64 { (x * x + y * y).sqrt() }

pub spec fn apart(a: Point, b: Point) -> F64 { diagonal(b.x - a.x, b.y - a.y) }

// How far along a line a point is. As it goes from 0 to 1, it names every point of that line.
pub type Share = F64 where 0.0 <= it <= 1.0

pub spec fn between(a: F64, b: F64, share: F64) -> F64 { a + (b - a) * share }

pub spec fn point_on(line: Segment, share: F64) -> Point {
  Point { x: between(line.from.x, line.to.x, share), y: between(line.from.y, line.to.y, share) }
}

// It's positive to the right of the line, and negative to its left.
pub spec fn side(line: Segment, point: Point) -> F64 {
  -(line.to.y - line.from.y) * (point.x - line.from.x)
    + (line.to.x - line.from.x) * (point.y - line.from.y)
}

// Each has an end on either side of the other.
pub spec fn are_crossed(one: Segment, other: Segment) -> Bool {
  side(one, other.from) * side(one, other.to) < 0.0
    and side(other, one.from) * side(other, one.to) < 0.0
}

// No point of one line is nearer than `margin` to any point of the other, to a sixteenth of an
// inch.
pub spec fn stay_apart(one: Segment, other: Segment, margin: F64) -> Bool {
  every here: Share {
    every there: Share {
      margin <= apart(point_on(one, here), point_on(other, there)) + 0.005
    }
  }
}

// Somewhere the two lines are just this far apart.
pub spec fn have_gap(one: Segment, other: Segment, gap: F64) -> Bool {
  (gap == 0.0 and are_crossed(one, other))
    or passes(one, other.from, gap)
    or passes(one, other.to, gap)
    or passes(other, one.from, gap)
    or passes(other, one.to, gap)
}

spec fn passes(line: Segment, point: Point, gap: F64) -> Bool {
  any share: Share { gap == apart(point_on(line, share), point) }
}

pub spec fn is_in_box(box: Bounds, point: Point) -> Bool {
  box.low.x <= point.x <= box.high.x and box.low.y <= point.y <= box.high.y
}

// A line due east from the point crosses this edge.
pub spec fn is_due_east(edge: Segment, point: Point) -> Bool {
  (edge.from.y > point.y) != (edge.to.y > point.y)
    and point.x
      < between(edge.from.x, edge.to.x, (point.y - edge.from.y) / (edge.to.y - edge.from.y))
}

// The box holds every corner, so it only settles a point that's within rounding of an edge.
pub spec fn is_inside(outline: Outline, point: Point) -> Bool {
  is_in_box(outline.bounds, point)
    and outline.edges.count(edge => is_due_east(edge, point)) % 2 == 1
}

pub spec fn is_margin(feet: F64) -> Bool { 0.0 <= feet <= 100.0 }

pub spec fn has_corners_in_reach(outline: Outline) -> Bool {
  every corner in outline.corners { is_in_reach(corner) }
}

pub spec fn can_measure(one: Outline, other: Outline, margin: F64) -> Bool {
  has_corners_in_reach(one) and has_corners_in_reach(other) and is_margin(margin)
}

// The line starts outside the outline, and never comes within `margin` of an edge.
pub spec fn is_clear_of(outline: Outline, line: Segment, margin: F64) -> Bool {
  not is_inside(outline, line.from)
    and (every edge in outline.edges { stay_apart(edge, line, margin) })
}

// Neither has a corner inside the other, and their edges are at least `margin` apart all along.
pub spec fn keep_clear(one: Outline, other: Outline, margin: F64) -> Bool {
  (every edge in one.edges { is_clear_of(other, edge, margin) })
    and (every corner in other.corners { not is_inside(one, corner) })
}

pub spec fn is_close_to(outline: Outline, line: Segment, margin: F64) -> Bool {
  is_inside(outline, line.from)
    or (any edge in outline.edges {
      any gap: F64 { gap < margin and have_gap(edge, line, gap) }
    })
}

// One has a corner inside the other, or their edges are less than `margin` apart somewhere.
pub spec fn come_close(one: Outline, other: Outline, margin: F64) -> Bool {
  (any edge in one.edges { is_close_to(other, edge, margin) })
    or (any corner in other.corners { is_inside(one, corner) })
}

// Rounding adds up along a line, so the claims about one stop at this many corners.
pub spec fn can_walk(line: [Point]) -> Bool {
  line.size <= 20_000 and (every corner in line { is_in_reach(corner) })
}

pub spec fn takes_short_steps(points: [Point], most: F64) -> Bool {
  every n in 1..points.size { apart(points[n - 1], points[n]) <= most }
}

pub spec fn passes_by(points: [Point], spot: Point, within: F64) -> Bool {
  any point in points { apart(point, spot) <= within }
}
