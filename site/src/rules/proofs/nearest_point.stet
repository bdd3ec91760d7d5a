// Why Segment.nearest finds the nearest point, rounding included. The argument turns the map so
// that the line lies along the x axis, where a point is nearer if it's nearer both along and
// across.
part of geometry

// A point on a line may be rounded to just past its ends.
spec fn is_about_in_reach(point: Point) -> Bool {
  point.x.abs() <= proved_reach + 1.0 and point.y.abs() <= proved_reach + 1.0
}

proof fn foot_is_nearest(line: Segment, point: Point, share: Share) {
  require has_ends_in_reach(line), is_in_reach(point)
  claim 0.0 <= line.foot(point) <= 1.0
  claim apart(point_on(line, line.foot(point)), point) <= apart(point_on(line, share), point) + 1e-4

  (along, length) = (seen_from(line, point).x, length_of(line))
  foot_is_abreast(line, point)
  abreast_is_nearest(along, length, line.foot(point), share)
  nearer_both_ways(line, line.foot(point), point, share, point, 1e-5)
}

proof fn foot_is_abreast(line: Segment, point: Point) {
  require has_ends_in_reach(line), is_in_reach(point)
  claim 0.0 <= line.foot(point) <= 1.0
  claim (line.foot(point) * length_of(line)).is_near(
    seen_from(line, point).x.clamp(0.0, length_of(line)),
    2e-6,
  )

  (span, offset) = (line.to - line.from, point - line.from)
  square = span.x * span.x + span.y * span.y
  if square >= 1e-12 {
    unfold direction(line)
    prove length_of(line) >= 1e-7
    prove ((offset.x * span.x + offset.y * span.y) / square * length_of(line)).is_near(
      seen_from(line, point).x,
      1e-7,
    )
    clamping_scales(
      (offset.x * span.x + offset.y * span.y) / square,
      length_of(line),
      seen_from(line, point).x,
    )
  } else {
    prove length_of(line) <= 1.5e-6
  }
}

proof fn clamping_scales(share: F64, length: F64, along: F64) {
  require share.abs() <= 1e22,
    0.0 <= length <= 3e4,
    along.abs() <= 5e4,
    (share * length).is_near(along, 1e-7)
  claim (share.clamp(0.0, 1.0) * length).is_near(along.clamp(0.0, length), 2e-6)

  if share < 0.0 {
    prove share * length <= 0.0
  } else if share > 1.0 {
    prove share * length >= length - 1e-9
  } else {
    prove 0.0 <= share * length <= length + 1e-9
  }

  cases along < 0.0, along > length
}

proof fn abreast_is_nearest(along: F64, length: F64, best: Share, share: Share) {
  require along.abs() <= 5e4,
    0.0 <= length <= 3e4,
    (best * length).is_near(along.clamp(0.0, length), 2e-6)
  claim (along - best * length).abs() <= (along - share * length).abs() + 1e-5

  prove 0.0 <= share * length <= length + 1e-9

  cases along < 0.0, along > length
}

spec fn length_of(line: Segment) -> F64 {
  require has_ends_in_reach(line)
  claim 0.0 <= result <= 3e4

  apart(line.from, line.to)
}

spec fn is_unit(way: Point) -> Bool {
  way.x.abs() <= 1.001
    and way.y.abs() <= 1.001
    and (way.x * way.x + way.y * way.y).is_near(1.0, 1e-14)
}

// Any direction will do for a line that's as good as a point.
spec fn direction(line: Segment) -> Point {
  opaque

  require has_ends_in_reach(line)
  claim is_unit(result)
  claim (result.x * length_of(line)).is_near(line.to.x - line.from.x, 4e-7)
  claim (result.y * length_of(line)).is_near(line.to.y - line.from.y, 4e-7)

  if length_of(line) < 1e-7 {
    Point { x: 1.0, y: 0.0 }
  } else {
    (line.to - line.from) / length_of(line)
  }
}

spec fn turned(way: Point, offset: Point) -> Point {
  Point { x: way.x * offset.x + way.y * offset.y, y: way.x * offset.y - way.y * offset.x }
}

spec fn is_seen(point: Point) -> Bool { point.x.abs() <= 5e4 and point.y.abs() <= 5e4 }

// x is how far along the line the point is, and y is how far to its right.
spec fn seen_from(line: Segment, point: Point) -> Point {
  require has_ends_in_reach(line), is_about_in_reach(point)
  claim is_seen(result)

  turned(direction(line), point - line.from)
}

proof fn nearer_both_ways(
  line: Segment,
  near_share: Share,
  near: Point,
  far_share: Share,
  far: Point,
  extra: F64,
) {
  require has_ends_in_reach(line), 1e-6 <= extra <= 1.0
  require is_about_in_reach(near), is_about_in_reach(far)
  require (seen_from(line, near).x - near_share * length_of(line)).abs()
    <= (seen_from(line, far).x - far_share * length_of(line)).abs() + extra
  require seen_from(line, near).y.abs() <= seen_from(line, far).y.abs() + extra
  claim apart(point_on(line, near_share), near)
    <= apart(point_on(line, far_share), far) + 2.0 * extra + 3e-5

  (a, b, length) = (seen_from(line, near), seen_from(line, far), length_of(line))
  looks_as_far(line, near_share, near)
  looks_as_far(line, far_share, far)
  shorter_sides(a.x - near_share * length, a.y, b.x - far_share * length, b.y, extra)
}

proof fn looks_as_far(line: Segment, share: Share, point: Point) {
  require has_ends_in_reach(line), is_about_in_reach(point)

  spec seen = seen_from(line, point)
  claim apart(point_on(line, share), point)
    .is_near(diagonal(seen.x - share * length_of(line), seen.y), 1e-5)

  offset = point - point_on(line, share)
  shown = turned(direction(line), offset)
  prove offset.x.abs() <= 3e4 and offset.y.abs() <= 3e4
  moving_along(
    direction(line),
    length_of(line),
    share,
    line.to - line.from,
    point - line.from,
    offset,
  )
  turning_keeps_length(direction(line), offset)
  like_sides(shown.x, shown.y, seen.x - share * length_of(line), seen.y)
  prove identical(apart(point_on(line, share), point), diagonal(offset.x, offset.y))
  diagonal_is_longest(offset.x, offset.y)
  diagonal_is_longest(shown.x, shown.y)
  diagonal_is_longest(seen.x - share * length_of(line), seen.y)
  errors_add_up(
    diagonal(offset.x, offset.y),
    diagonal(shown.x, shown.y),
    diagonal(seen.x - share * length_of(line), seen.y),
  )
}

proof fn errors_add_up(a: F64, b: F64, c: F64) {
  require 0.0 <= a <= 2e5, 0.0 <= b <= 2e5, 0.0 <= c <= 2e5, b.is_near(a, 1e-6), b.is_near(c, 6e-6)
  claim a.is_near(c, 1e-5)
}

proof fn moving_along(
  way: Point,
  length: F64,
  share: Share,
  span: Point,
  before: Point,
  after: Point,
) {
  require is_unit(way), 0.0 <= length <= 3e4, before.x.abs() <= 3e4, before.y.abs() <= 3e4
  require span.x.abs() <= 3e4, span.y.abs() <= 3e4
  require (way.x * length).is_near(span.x, 4e-7), (way.y * length).is_near(span.y, 4e-7)
  require after.x.is_near(before.x - span.x * share, 1e-9),
    after.y.is_near(before.y - span.y * share, 1e-9)
  claim turned(way, after).x.is_near(turned(way, before).x - share * length, 1e-6)
  claim turned(way, after).y.is_near(turned(way, before).y, 1e-6)

  prove after.x.is_near(before.x - way.x * length * share, 4.1e-7)
  prove after.y.is_near(before.y - way.y * length * share, 4.1e-7)
  prove (way.x * after.x).is_near(way.x * (before.x - way.x * length * share), 4.2e-7)
  prove (way.y * after.y).is_near(way.y * (before.y - way.y * length * share), 4.2e-7)
  prove (way.y * after.x).is_near(way.y * (before.x - way.x * length * share), 4.2e-7)
  prove (way.x * after.y).is_near(way.x * (before.y - way.y * length * share), 4.2e-7)
  prove ((way.x * way.x + way.y * way.y) * (share * length)).is_near(share * length, 1e-8)
}

proof fn turning_keeps_length(way: Point, offset: Point) {
  require is_unit(way), offset.x.abs() <= 3e4, offset.y.abs() <= 3e4

  spec before = diagonal(offset.x, offset.y)
  spec after = diagonal(turned(way, offset).x, turned(way, offset).y)
  claim after.is_near(before, 1e-6)

  roots_keep_order(after, before)
}

proof fn like_sides(a: F64, b: F64, x: F64, y: F64) {
  require a.abs() <= 1e5, b.abs() <= 1e5, x.abs() <= 1e5, y.abs() <= 1e5
  require a.is_near(x, 1e-6), b.is_near(y, 1e-6)
  claim diagonal(a, b).is_near(diagonal(x, y), 6e-6)

  diagonal_is_longest(a, b)
  shorter_sides(x, y, a, b, 2e-6)
}

proof fn shorter_sides(a: F64, b: F64, x: F64, y: F64, extra: F64) {
  require a.abs() <= 1e5, b.abs() <= 1e5, x.abs() <= 1e5, y.abs() <= 1e5, 1e-6 <= extra <= 1.0
  require a.abs() <= x.abs() + extra, b.abs() <= y.abs() + extra
  claim diagonal(a, b) <= diagonal(x, y) + 2.0 * extra + 1e-6

  diagonal_is_longest(x, y)
}

proof fn diagonal_is_longest(x: F64, y: F64) {
  require x.abs() <= 1e5, y.abs() <= 1e5
  claim 0.0 <= diagonal(x, y) <= 2e5
  claim x.abs() <= diagonal(x, y) + 1e-7 and y.abs() <= diagonal(x, y) + 1e-7
}

proof fn roots_keep_order(a: F64, b: F64) {
  require 0.0 <= a <= 1e6, 0.0 <= b <= 1e6, a * a <= b * b * (1.0 + 1e-13) + 1e-20
  claim a <= b + 1e-7
}
