// Why two points on a bent line are never farther apart than the walk from one to the other.
part of geometry

// How far it is along the line to one of its corners.
spec fn along(line: [Point], corner: Int) -> F64 {
  require 0 <= corner < line.size

  if corner == 0 {
    0.0
  } else {
    along(line, corner - 1) + apart(line[corner - 1], line[corner])
  }
}

proof fn along_grows(line: [Point], early: Int, late: Int) {
  require can_walk(line), 0 <= early <= late < line.size
  claim 0.0 <= along(line, early) <= along(line, late) <= 1e9
  decreases late

  along_is_bounded(line, late)
  if early < late { along_grows(line, early, late - 1) }
}

proof fn along_is_bounded(line: [Point], corner: Int) {
  require can_walk(line), 0 <= corner < line.size
  claim 0.0 <= along(line, corner) <= F64(corner) * 4e4

  if corner > 0 {
    along_is_bounded(line, corner - 1)
    prove 0.0 <= length_of(edge_before(line, corner)) <= 3e4
  }
}

spec fn edge_before(line: [Point], corner: Int) -> Segment {
  require 1 <= corner < line.size

  Segment { from: line[corner - 1], to: line[corner] }
}

spec fn is_out_from(start: Point, way: Point, feet: F64, point: Point) -> Bool {
  -1.0 <= feet <= 4e4
    and is_about_in_reach(point)
    and point.x.is_near(start.x + way.x * feet, 1e-6)
    and point.y.is_near(start.y + way.y * feet, 1e-6)
}

// The point is `feet` along the line, on the edge that ends at the corner `next`.
spec fn is_at(line: [Point], point: Point, feet: F64, next: Int) -> Bool {
  opaque

  can_walk(line)
    and 1 <= next < line.size
    and along(line, next - 1) <= feet <= along(line, next)
    and is_out_from(
      line[next - 1],
      direction(edge_before(line, next)),
      feet - along(line, next - 1),
      point,
    )
}

proof fn ends_are_on_edge(line: [Point], next: Int) {
  require can_walk(line), 1 <= next < line.size
  claim is_at(line, line[next - 1], along(line, next - 1), next)
  claim is_at(line, line[next], along(line, next), next)

  edge = edge_before(line, next)
  along_grows(line, next - 1, next)
  ends_are_out(edge.from, edge.to, direction(edge), length_of(edge), along(line, next - 1))
  unfold is_at(line, line[next - 1], along(line, next - 1), next)
}

proof fn ends_are_out(from: Point, to: Point, way: Point, length: F64, passed: F64) {
  require is_in_reach(from),
    is_in_reach(to),
    is_unit(way),
    0.0 <= length <= 3e4,
    0.0 <= passed <= 1e9
  require (way.x * length).is_near(to.x - from.x, 4e-7),
    (way.y * length).is_near(to.y - from.y, 4e-7)
  claim is_out_from(from, way, passed - passed, from)
  claim is_out_from(from, way, passed + length - passed, to)
}

proof fn stop_is_on_edge(line: [Point], next: Int, feet: F64) {
  require can_walk(line),
    1 <= next < line.size,
    along(line, next - 1) <= feet,
    not (along(line, next) < feet)

  spec stop = line[next - 1] + (line[next] - line[next - 1]).unit() * (feet - along(line, next - 1))
  claim is_at(line, stop, feet, next)

  edge = edge_before(line, next)
  along_grows(line, next - 1, next)
  stop_is_out(edge, feet - along(line, next - 1))
  unfold is_at(line, stop, feet, next)
}

proof fn stop_is_out(edge: Segment, feet: F64) {
  require has_ends_in_reach(edge), 0.0 <= feet <= length_of(edge) + 2e-7
  claim is_out_from(
    edge.from,
    direction(edge),
    feet,
    edge.from + (edge.to - edge.from).unit() * feet,
  )

  (span, way, length) = (edge.to - edge.from, direction(edge), length_of(edge))
  if length < 1e-7 {
    unit_is_short(span)
    barely_moves(edge.from, way, span.unit(), feet)
  } else {
    prove identical(span.unit(), way) by { unfold direction(edge) }
    stops_short(edge.from.x, edge.to.x, way.x, length, feet)
    stops_short(edge.from.y, edge.to.y, way.y, length, feet)
  }
}

pub proof fn unit_is_short(span: Point) {
  require span.x.abs() <= 3e4, span.y.abs() <= 3e4
  claim span.unit().x.abs() <= 1.001 and span.unit().y.abs() <= 1.001
}

proof fn barely_moves(from: Point, way: Point, other_way: Point, feet: F64) {
  require is_in_reach(from), is_unit(way), other_way.x.abs() <= 1.001, other_way.y.abs() <= 1.001
  require 0.0 <= feet <= 4e-7
  claim is_out_from(from, way, feet, from + other_way * feet)
}

proof fn stops_short(from: F64, to: F64, way: F64, length: F64, feet: F64) {
  require from.abs() <= proved_reach, to.abs() <= proved_reach, way.abs() <= 1.001
  require 0.0 <= length <= 3e4,
    (way * length).is_near(to - from, 4e-7),
    0.0 <= feet <= length + 2e-7
  claim (from + way * feet).abs() <= proved_reach + 1.0
}

// Rounding adds a little for each edge that's walked.
proof fn no_farther_than_walked(
  line: [Point],
  a: Point,
  feet_a: F64,
  next_a: Int,
  b: Point,
  feet_b: F64,
  next_b: Int,
) {
  require is_at(line, a, feet_a, next_a), is_at(line, b, feet_b, next_b)
  require 1 <= next_a <= 20_000, 1 <= next_b <= 20_000
  claim is_walk(apart(a, b), feet_a, feet_b, (next_b - next_a).abs() + 1)
  decreases (next_b - next_a).abs()

  if next_a == next_b {
    walks_one_edge(line, a, feet_a, b, feet_b, next_b)
    return
  }

  before = if next_a < next_b { next_b - 1 } else { next_b + 1 }
  corner = min(before, next_b)
  ends_are_on_edge(line, before)
  ends_are_on_edge(line, next_b)
  no_farther_than_walked(line, a, feet_a, next_a, line[corner], along(line, corner), before)
  walks_one_edge(line, line[corner], along(line, corner), b, feet_b, next_b)
  if next_a < next_b {
    along_grows(line, next_a, corner)
  } else {
    along_grows(line, corner, next_a - 1)
  }

  no_shortcut(a, line[corner], b)
  walks_add_up(
    apart(a, b),
    apart(a, line[corner]),
    apart(line[corner], b),
    feet_a,
    along(line, corner),
    feet_b,
    (next_b - next_a).abs(),
  )
}

spec fn is_walk(feet: F64, from: F64, to: F64, edges: Int) -> Bool {
  opaque

  1 <= edges <= 20_000
    and 0.0 <= from <= 1e9
    and 0.0 <= to <= 1e9
    and 0.0 <= feet <= 2e5
    and feet <= (to - from).abs() + F64(edges) * 1e-5 - 3e-6
}

proof fn walks_add_up(
  whole: F64,
  first: F64,
  second: F64,
  from: F64,
  via: F64,
  to: F64,
  edges: Int,
) {
  require is_walk(first, from, via, edges), is_walk(second, via, to, 1), is_between(via, from, to)
  require 0.0 <= whole <= 2e5, whole <= first + second + 1e-6, 1 <= edges < 20_000
  claim is_walk(whole, from, to, edges + 1)
}

proof fn walks_one_edge(line: [Point], a: Point, feet_a: F64, b: Point, feet_b: F64, next: Int) {
  require is_at(line, a, feet_a, next), is_at(line, b, feet_b, next)
  claim is_walk(apart(a, b), feet_a, feet_b, 1)

  along_grows(line, next - 1, next)
  walks_straight(
    line[next - 1],
    direction(edge_before(line, next)),
    along(line, next - 1),
    a,
    feet_a,
    b,
    feet_b,
  )
}

proof fn walks_straight(
  start: Point,
  way: Point,
  passed: F64,
  a: Point,
  feet_a: F64,
  b: Point,
  feet_b: F64,
) {
  require is_in_reach(start),
    is_unit(way),
    0.0 <= passed <= 1e9,
    0.0 <= feet_a <= 1e9,
    0.0 <= feet_b <= 1e9
  require is_out_from(start, way, feet_a - passed, a), is_out_from(start, way, feet_b - passed, b)
  claim is_walk(apart(a, b), feet_a, feet_b, 1)

  feet = (feet_b - passed) - (feet_a - passed)
  prove (b.x - a.x).is_near(way.x * feet, 2.1e-6) and (b.y - a.y).is_near(way.y * feet, 2.1e-6)
  goes_no_farther(b - a, way, feet)
  prove feet.abs() <= (feet_b - feet_a).abs() + 5e-7
  unfold is_walk(apart(a, b), feet_a, feet_b, 1)
}

proof fn goes_no_farther(moved: Point, way: Point, feet: F64) {
  require is_seen(moved), is_unit(way), feet.abs() <= 5e4
  require moved.x.is_near(way.x * feet, 2.1e-6), moved.y.is_near(way.y * feet, 2.1e-6)
  claim 0.0 <= diagonal(moved.x, moved.y) <= feet.abs() + 6e-6

  diagonal_is_longest(moved.x, moved.y)
  diagonal_is_longest(way.x * feet, way.y * feet)
  shorter_sides(moved.x, moved.y, way.x * feet, way.y * feet, 2.2e-6)
  roots_keep_order(diagonal(way.x * feet, way.y * feet), feet.abs())
}

// The triangle inequality. Each leg casts a shadow on the direct way, and is at least as long.
proof fn no_shortcut(a: Point, b: Point, c: Point) {
  require is_about_in_reach(a), is_about_in_reach(b), is_about_in_reach(c)
  claim 0.0 <= apart(a, c) <= 2e5 and apart(a, c) <= apart(a, b) + apart(b, c) + 1e-6

  if apart(a, c) < 1e-7 { return }
  way = (c - a) / apart(a, c)
  points_along_itself(c - a)
  shadow_is_shorter(way, b - a)
  shadow_is_shorter(way, c - b)  // So is the second leg's.
  shadows_add_up(way, a, b, c, apart(a, c), apart(a, b), apart(b, c))
}

proof fn points_along_itself(span: Point) {
  spec length = diagonal(span.x, span.y)

  require is_seen(span), length >= 1e-7

  claim is_unit(span / length) and length <= turned(span / length, span).x + 1e-7
}

proof fn shadow_is_shorter(way: Point, span: Point) {
  require is_unit(way), span.x.abs() <= 3e4, span.y.abs() <= 3e4
  claim turned(way, span).x <= diagonal(span.x, span.y) + 3e-7

  diagonal_is_longest(turned(way, span).x, turned(way, span).y)
}

proof fn shadows_add_up(
  way: Point,
  a: Point,
  b: Point,
  c: Point,
  whole: F64,
  first: F64,
  second: F64,
) {
  require is_unit(way), is_about_in_reach(a), is_about_in_reach(b), is_about_in_reach(c)
  require 0.0 <= whole <= 2e5, whole <= turned(way, c - a).x + 1e-7
  require 0.0 <= first <= 2e5, turned(way, b - a).x <= first + 3e-7
  require 0.0 <= second <= 2e5, turned(way, c - b).x <= second + 3e-7
  claim whole <= first + second + 1e-6
}
