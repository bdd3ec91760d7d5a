// Plane geometry, in feet. x runs east and y runs south, as on a screen, so an angle grows
// clockwise from east.
import math
import ./distance {
  Share, apart, between, diagonal, has_ends_in_reach, is_in_reach, point_on, proved_reach, side,
  stay_apart, have_gap, can_measure, can_walk, passes_by, takes_short_steps, come_close,
  has_corners_in_reach, is_clear_of, is_close_to, is_due_east, is_in_box, is_inside, is_margin,
  keep_clear,
}

part proofs/nearest_point
part proofs/nearest_pair
part proofs/boxes
part proofs/walking
part proofs/even_steps

// A gap that's less than this many feet short of a margin is a tie, and only rounding made it
// short.
pub const tie = 1e-6

// Two outlines that are less than this many feet apart are touching.
pub const touching = 0.01

pub data Point { x: F64, y: F64 }
pub Point is vector

pub fn Point.new(x: F64, y: F64) -> Point { Point { x, y } }

pub fn Point.toward(angle: F64) -> Point { Point(angle.cos(), angle.sin()) }

pub fn Point.dot(self, other: Point) -> F64 { @x * other.x + @y * other.y }

pub fn Point.length(self) -> F64 { @dot(self).sqrt() }

pub fn Point.angle(self) -> F64 { @y.atan2(@x) }

pub fn Point.to_right(self) -> Point { Point(-@y, @x) }

pub fn Point.distance_to(self, other: Point) -> F64 { (other - self).length() }

pub fn Point.mix(self, other: Point, share: F64) -> Point { self + (other - self) * share }

// The nearest point on a grid.
pub fn Point.snapped(self, grid: F64) -> Point {
  Point((@x / grid).round(), (@y / grid).round()) * grid
}

// A vector that's too short to have a direction stays as it is.
pub fn Point.unit(self) -> Point {
  length = @length()
  if length < 1e-9 { self } else { self / length }
}

// The same angle, between -π and π.
pub fn shortest_turn(angle: F64) -> F64 { (angle + math.pi).floor_mod(2.0 * math.pi) - math.pi }

pub data Segment { from: Point, to: Point }

pub fn Segment.nearest(self, point: Point) -> Point { @from.mix(@to, @foot(point)) }

// How far along a perpendicular from the point lands, or the nearer end if that's off the line.
fn Segment.foot(self, point: Point) -> F64 {
  span = @to - @from
  if span.dot(span) < 1e-12 { return 0.0 }
  ((point - @from).dot(span) / span.dot(span)).clamp(0.0, 1.0)
}

pub fn Segment.distance_to(self, point: Point) -> F64 {
  // It's the distance to some point of the line, and no other is nearer.
  spec is_covered = has_ends_in_reach(self) and is_in_reach(point)
  claim if is_covered {
    result >= 0.0 and (any share: Share { result == apart(point_on(self, share), point) })
  }

  claim every share: Share {
    if is_covered { result <= apart(point_on(self, share), point) + 1e-4 }
  } by {
    if is_covered { foot_is_nearest(self, point, share) }
  }

  feet = @nearest(point).distance_to(point)
  prove identical(feet, apart(point_on(self, @foot(point)), point))

  feet
}

// This is 0 if the two cross.
pub fn Segment.gap_to(self, other: Segment) -> F64 {
  spec is_covered = has_ends_in_reach(self) and has_ends_in_reach(other)
  claim if is_covered { stay_apart(self, other, result + tie) }
  claim if is_covered { result >= 0.0 and have_gap(self, other, result) }

  if @separates(other) and other.separates(self) { return 0.0 }

  gap = min(
    min(@distance_to(other.from), @distance_to(other.to)),
    min(other.distance_to(@from), other.distance_to(@to)),
  )
  proof if is_covered { ends_are_nearest(gap, self, other) }
  gap
}

// How far along this line the other one crosses or touches it, from 0 to 1.
pub fn Segment.crossing(self, other: Segment) -> F64? {
  (along, across) = (@to - @from, (other.to - other.from).to_right())
  if along.dot(across) == 0.0 { return none }
  here = (other.from - @from).dot(across) / along.dot(across)
  there = (other.from - @from).dot(along.to_right()) / along.dot(across)
  if 0.0 <= here <= 1.0 and 0.0 <= there <= 1.0 { here } else { none }
}

// How far along it this line crosses a circle, if it's carried on past its ends.
pub fn Segment.rim_crossings(self, center: Point, radius: F64) -> List<F64> {
  (along, offset) = ((@to - @from).unit(), center - @from)
  (length, aside) = (@from.distance_to(@to), offset.dot(along.to_right()))
  if length < 1e-9 or aside.abs() >= radius { return [] }
  half_chord = (radius * radius - aside * aside).sqrt()
  [(offset.dot(along) - half_chord) / length, (offset.dot(along) + half_chord) / length]
}

// Where the first stretch that's wanted begins. `cuts` has to have each share of the way along at
// which `is_wanted` may change.
pub fn Segment.first_stretch(self, cuts: [F64], is_wanted: pure fn(Point) -> Bool) -> Point? {
  claim if result is not none {
    any share: Share { is_wanted(point_on(self, share)) }
  }

  var shares: List<F64> = [0.0, 1.0]
  for cut in cuts {
    if 0.0 < cut < 1.0 { shares.push(cut) }
  }

  shares.sort()
  for i in 1..shares.size {
    // Rounding can leave a sliver between two cuts in one place.
    begins = @from.mix(@to, shares[i - 1])
    if begins.distance_to(@from.mix(@to, shares[i])) < 1e-6 { continue }
    middle = (shares[i - 1] + shares[i]) / 2.0
    prove 0.0 <= middle <= 1.0 and identical(@from.mix(@to, middle), point_on(self, middle))
    if is_wanted(@from.mix(@to, middle)) { return begins }
  }

  none
}

fn Segment.separates(self, other: Segment) -> Bool {
  across = (@to - @from).to_right()
  across.dot(other.from - @from) * across.dot(other.to - @from) < -1e-12
}

// An upright rectangle.
pub data Bounds { low: Point, high: Point }

pub fn Bounds.around(points: [Point]) -> Bounds {
  claim if points.all(it => is_in_reach(it)) {
    every point in points { is_in_box(result, point) }
  }

  first = points.first() else Point(0.0, 0.0)
  var left = first.x, right = first.x, top = first.y, bottom = first.y
  for point in points {
    (left, right) = (min(left, point.x), max(right, point.x))
    (top, bottom) = (min(top, point.y), max(bottom, point.y))
  }

  Bounds { low: Point(left, top), high: Point(right, bottom) }
}

pub fn Segment.bounds(self) -> Bounds {
  low = Point(min(@from.x, @to.x), min(@from.y, @to.y))
  Bounds { low, high: Point(max(@from.x, @to.x), max(@from.y, @to.y)) }
}

pub fn Bounds.size(self) -> Point { @high - @low }

pub fn Bounds.center(self) -> Point { @low.mix(@high, 0.5) }

pub fn Bounds.grown(self, margin: F64) -> Bounds {
  Bounds { low: @low - margin, high: @high + margin }
}

pub fn Bounds.has(self, point: Point) -> Bool {
  @low.x <= point.x <= @high.x and @low.y <= point.y <= @high.y
}

pub fn Bounds.is_near(self, other: Bounds, margin: F64) -> Bool {
  @low.x - margin <= other.high.x
    and other.low.x <= @high.x + margin
    and @low.y - margin <= other.high.y
    and other.low.y <= @high.y + margin
}

// A closed polygon.
pub type Outline {
  pub readonly corners: List<Point>,
  pub readonly edges: List<Segment>,
  pub readonly bounds: Bounds,
}
  claim @edges.size == @corners.size
  claim every i, edge in @edges {
    identical(edge.from, @corners[i]) and identical(edge.to, @corners[(i + 1) % @corners.size])
  }
  claim if @corners.all(it => is_in_reach(it)) {
    every corner in @corners { is_in_box(@bounds, corner) }
  }

pub fn Outline.new(take corners: List<Point>) -> Outline {
  claim identical(result.corners, corners)

  count = corners.size
  var edges = List<Segment>()
  for i, from in corners { edges.push(Segment { from, to: corners[(i + 1) % count] }) }
  bounds = Bounds.around(corners)
  Outline { corners, edges, bounds }
}

pub fn Outline.has(self, point: Point) -> Bool {
  claim result == is_inside(self, point)

  @bounds.has(point) and encloses(@edges, point)
}

// A point is inside if a line due east from it crosses an odd number of edges.
pub fn encloses(edges: [Segment], point: Point) -> Bool {
  claim result == (edges.count(edge => is_due_east(edge, point)) % 2 == 1)

  var is_odd = false
  for edge in edges {
    if (edge.from.y > point.y) == (edge.to.y > point.y) { continue }
    share = (point.y - edge.from.y) / (edge.to.y - edge.from.y)
    if point.x < edge.from.mix(edge.to, share).x { is_odd = not is_odd }
  }

  is_odd
}

pub fn Outline.distance_to_edge(self, point: Point) -> F64 {
  var least = F64.infinity()
  for edge in @edges { least = min(least, edge.distance_to(point)) }
  least
}

// Whether any part of the line is inside, or on an edge.
pub fn Outline.meets(self, line: Segment) -> Bool {
  @has(line.from) or @edges.any(edge => edge.crossing(line) is not none)
}

// Whether any part of the line is inside, or less than `margin` outside.
pub fn Outline.is_near(self, line: Segment, margin: F64) -> Bool {
  spec is_covered = has_corners_in_reach(self) and has_ends_in_reach(line) and is_margin(margin)
  claim if is_covered {
    if result { is_close_to(self, line, margin) } else { is_clear_of(self, line, margin) }
  }

  proof if is_covered and not @bounds.is_near(line.bounds(), margin) {
    far_box_is_clear(self, line, line.bounds(), margin)
  }

  @bounds.is_near(line.bounds(), margin)
    and (@has(line.from) or @edges.any(edge => edge.gap_to(line) + tie < margin))
}

pub fn Outline.comes_within(self, other: Outline, margin: F64) -> Bool {
  spec is_covered = can_measure(self, other, margin)
  claim if is_covered {
    if result { come_close(self, other, margin) } else { keep_clear(self, other, margin) }
  }

  proof if is_covered and not @bounds.is_near(other.bounds, margin) {
    far_boxes_keep_clear(self, other, margin)
  }

  @bounds.is_near(other.bounds, margin)
    and (@edges.any(edge => other.is_near(edge, margin)) or other.corners.any(it => @has(it)))
}

// The least distance between an edge of one and an edge of the other.
pub fn Outline.gap_to(self, other: Outline) -> F64 {
  claim every edge in @edges {
    every it in other.edges { not (edge.gap_to(it) < result) }
  }

  claim result == F64.infinity()
    or (any edge in @edges {
      any it in other.edges { result == edge.gap_to(it) }
    })

  var least = F64.infinity()
  for edge in @edges {
    for it in other.edges {
      gap = edge.gap_to(it)
      if gap < least { least = gap }
    }
  }

  least
}

pub fn length_along(line: [Point]) -> F64 {
  claim if line.size > 0 { identical(result, along(line, line.size - 1)) }

  var length = 0.0
  for i in 1..line.size { length += line[i - 1].distance_to(line[i]) }
  length
}

// Points along a line at equal steps of about `step`, including both of its ends.
pub fn space_evenly(line: [Point], step: F64) -> List<Point> {
  claim if line.size > 0 { result.size > 0 and identical(result[0], line[0]) }
  claim if result.size > 1 {
    line.size > 1 and identical(result[result.size - 1], line[line.size - 1])
  }

  claim if can_walk(line) and 1.0 <= step <= 10.0 and line.size > 1 and result.size <= 1_000_000 {
    takes_short_steps(result, 1.5 * step + 0.25)
      and (every corner in line { passes_by(result, corner, 0.75 * step + 0.25) })
  }

  if line.size < 2 { return line }
  length = length_along(line)
  count = (length / step).round().to_int_clamped(0, 1_000_000)
  var points: List<Point> = [line[0]]
  var next = 1, passed = 0.0
  proof if can_walk(line) { ends_are_stops(line) }
  proof if can_walk(line) and count > 0 { goals_grow(length, 0, count) }
  for n in 1..count {
    // `passed` is how far it is to the start of the edge that the walk has reached.
    invariant 1 <= next < line.size and identical(passed, along(line, next - 1))
    invariant if can_walk(line) {
      every done, point in points { is_stop(line, point, goal_of(length, done, count)) }
    }

    goal = length * F64(n) / F64(count)
    while passed + line[next - 1].distance_to(line[next]) < goal {
      invariant 1 <= next <= line.size and identical(passed, along(line, next - 1))
      invariant if can_walk(line) { passed <= goal }

      passed += line[next - 1].distance_to(line[next])
      next += 1
    }

    proof if can_walk(line) {
      stop_is_on_edge(line, next, goal)
      goals_grow(length, n, count)
    }

    points.push(line[next - 1] + (line[next] - line[next - 1]).unit() * (goal - passed))
  }

  if count > 0 { points.push(line[line.size - 1]) }
  proof if can_walk(line) and 1.0 <= step <= 10.0 and count < 1_000_000 {
    count_is_enough(length, step)
    spacing_keeps_close(line, points, step)
  }

  points
}
