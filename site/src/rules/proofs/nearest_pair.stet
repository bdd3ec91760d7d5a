// Why Segment.gap_to need only measure from the four ends. If one line stays to one side of the
// other, any two points on them can slide, without parting, until one of them is at an end.
part of geometry

spec fn is_below_ends(gap: F64, line: Segment, other: Segment) -> Bool {
  gap <= line.distance_to(other.from)
    and gap <= line.distance_to(other.to)
    and gap <= other.distance_to(line.from)
    and gap <= other.distance_to(line.to)
}

proof fn ends_are_nearest(gap: F64, line: Segment, other: Segment) {
  require has_ends_in_reach(line), has_ends_in_reach(other)
  require is_below_ends(gap, line, other), not (line.separates(other) and other.separates(line))
  claim stay_apart(line, other, gap + tie)

  prove every here: Share {
    every there: Share {
      gap + tie <= apart(point_on(line, here), point_on(other, there)) + 0.005
    }
  } by {
    if line.separates(other) {
      an_end_is_nearest(gap, other, there, line, here)
    } else {
      an_end_is_nearest(gap, line, here, other, there)
    }
  }
}

proof fn an_end_is_nearest(gap: F64, line: Segment, here: Share, other: Segment, there: Share) {
  require has_ends_in_reach(line), has_ends_in_reach(other)
  require is_below_ends(gap, line, other), not line.separates(other)
  claim gap + tie <= apart(point_on(line, here), point_on(other, there)) + 0.005
  claim gap + tie <= apart(point_on(other, there), point_on(line, here)) + 0.005

  (length, a, b) = (length_of(line), seen_from(line, other.from), seen_from(line, other.to))
  stays_to_one_side(line, other)
  (new_here, new_there) = slid(length, a, b, here, there)
  stays_in_reach(line, here, new_here)
  stays_in_reach(other, there, new_there)
  looks_straight(line, other, there)
  looks_straight(line, other, new_there)
  (near, far) = (point_on(other, new_there), point_on(other, there))
  nearer_despite_rounding(
    seen_from(line, near),
    point_on(Segment { from: a, to: b }, new_there),
    new_here * length,
    seen_from(line, far),
    point_on(Segment { from: a, to: b }, there),
    here * length,
  )
  nearer_both_ways(line, new_here, near, here, far, 0.0013)
  no_nearer_at_any_end(gap, line, new_here, other, new_there)
  is_as_far_back(point_on(line, new_here), near)
  is_as_far_back(point_on(line, here), far)
  slack_adds_up(
    gap,
    apart(point_on(line, new_here), near),
    apart(point_on(line, here), far),
    apart(far, point_on(line, here)),
  )
}

proof fn stays_in_reach(line: Segment, one: Share, other: Share) {
  require has_ends_in_reach(line)
  claim is_about_in_reach(point_on(line, one)) and is_about_in_reach(point_on(line, other))
}

proof fn slack_adds_up(gap: F64, near: F64, far: F64, back: F64) {
  require 0.0 <= back <= 2e5, far <= back + 2.0 * 1e-6 + 1e-6
  require 0.0 <= near <= 2e5,
    0.0 <= far <= 2e5,
    gap <= near + 2e-4,
    near <= far + 2.0 * 0.0013 + 3e-5
  claim gap + tie <= far + 0.005 and gap + tie <= back + 0.005
}

// Slides along a line from (0, 0) to (length, 0), and along another from `a` to `b`.
spec fn slid(length: F64, a: Point, b: Point, here: Share, there: Share) -> (Share, Share) {
  opaque

  require 0.0 <= length <= 3e4, is_seen(a), is_seen(b), length < 1e-3 or is_one_sided(a.y, b.y)
  claim is_end(result.0) or is_end(result.1)
  claim is_no_larger(
    between(a.x, b.x, result.1) - result.0 * length,
    between(a.x, b.x, there) - here * length,
  )
  claim is_no_larger(between(a.y, b.y, result.1), between(a.y, b.y, there))

  along = between(a.x, b.x, there)
  proof is_off_the_end(along, length, here)
  prove is_no_larger(between(a.y, b.y, there), between(a.y, b.y, there))
  if length < 1e-3 or along <= 0.0 { return (0.0, there) }
  if along >= length { return (1.0, there) }
  shares = slid_abreast(length, a, b, there)
  proof is_abreast(between(a.x, b.x, shares.1), shares.0 * length, along - here * length)
  shares
}

// Both slide toward the other line's nearer end, unless this line runs out first.
spec fn slid_abreast(length: F64, a: Point, b: Point, there: Share) -> (Share, Share) {
  opaque

  require 1e-3 <= length <= 3e4, is_seen(a), is_seen(b), is_one_sided(a.y, b.y)
  require 0.0 < between(a.x, b.x, there) < length
  claim is_end(result.0) or is_end(result.1)
  claim between(a.x, b.x, result.1).is_near(result.0 * length, 1e-4)
  claim is_no_larger(between(a.y, b.y, result.1), between(a.y, b.y, there))

  end = nearer_end(a.y, b.y)
  goal = between(a.x, b.x, end)
  prove goal.abs() <= 2e5
  if goal < 0.0 {
    stop = passing(a.x, b.x, there, end, 0.0)
    proof closes_in(a.y, b.y, there, end, stop)
    (0.0, stop)
  } else if goal > length {
    stop = passing(a.x, b.x, there, end, length)
    proof closes_in(a.y, b.y, there, end, stop)
    (1.0, stop)
  } else {
    proof closes_in(a.y, b.y, there, end, end)
    (share_of(goal, length), end)
  }
}

spec fn is_end(share: F64) -> Bool { share == 0.0 or share == 1.0 }

spec fn nearer_end(a: F64, b: F64) -> Share {
  opaque

  claim is_end(result)

  if a.abs() <= b.abs() { 0.0 } else { 1.0 }
}

spec fn is_no_larger(x: F64, than: F64) -> Bool { x.abs() <= than.abs() + 0.0012 }

proof fn is_off_the_end(along: F64, length: F64, here: Share) {
  require along.abs() <= 2e5, 0.0 <= length <= 3e4
  claim if length < 1e-3 or along <= 0.0 {
    is_no_larger(along - 0.0 * length, along - here * length)
  }

  claim if along >= length { is_no_larger(along - 1.0 * length, along - here * length) }

  prove 0.0 <= here * length <= length + 1e-9
}

proof fn is_abreast(one: F64, other: F64, gap: F64) {
  require gap.abs() <= 3e5, one.is_near(other, 1e-4)
  claim is_no_larger(one - other, gap)
}

spec fn share_of(part: F64, whole: F64) -> Share {
  opaque

  require 1e-7 <= whole <= 2e5, 0.0 <= part <= whole
  claim part.is_near(result * whole, 1e-4)

  (part / whole).clamp(0.0, 1.0)
}

// Where the line passes `goal`, on its way from one share to another.
spec fn passing(a: F64, b: F64, from: Share, to: Share, goal: F64) -> Share {
  opaque

  require a.abs() <= 5e4, b.abs() <= 5e4, is_between(goal, between(a, b, from), between(a, b, to))
  claim is_between(result, from, to) and between(a, b, result).is_near(goal, 1e-5)

  if (b - a).abs() < 1e-6 { return from }
  exact = (goal - a) / (b - a)
  prove between(a, b, exact).is_near(goal, 1e-7)
  proof { cases b - a > 0.0 }
  if from <= to { exact.clamp(from, to) } else { exact.clamp(to, from) }
}

spec fn is_between(x: F64, one: F64, other: F64) -> Bool { one <= x <= other or other <= x <= one }

spec fn is_one_sided(a: F64, b: F64) -> Bool {
  (a >= -0.0011 and b >= -0.0011) or (a <= 0.0011 and b <= 0.0011)
}

proof fn closes_in(a: F64, b: F64, from: Share, end: Share, share: Share) {
  require a.abs() <= 5e4, b.abs() <= 5e4, is_one_sided(a, b), is_between(share, from, end)
  require end == nearer_end(a, b)
  claim is_no_larger(between(a, b, share), between(a, b, from))

  unfold nearer_end(a, b)
  keeps_its_way(a, b, 0.0, min(share, from))
  keeps_its_way(a, b, min(share, from), max(share, from))
  keeps_its_way(a, b, max(share, from), 1.0)
}

proof fn keeps_its_way(a: F64, b: F64, early: Share, late: Share) {
  require a.abs() <= 5e4, b.abs() <= 5e4, early <= late
  claim if a <= b { between(a, b, early) <= between(a, b, late) + 1e-9 }
  claim if a >= b { between(a, b, early) >= between(a, b, late) - 1e-9 }
}

proof fn stays_to_one_side(line: Segment, other: Segment) {
  require has_ends_in_reach(line), has_ends_in_reach(other), not line.separates(other)
  claim length_of(line) < 1e-3
    or is_one_sided(seen_from(line, other.from).y, seen_from(line, other.to).y)

  if length_of(line) < 1e-3 { return }
  side_is_scaled(line, other.from)
  side_is_scaled(line, other.to)
  signs_agree(
    length_of(line),
    seen_from(line, other.from).y,
    seen_from(line, other.to).y,
    side(line, other.from),
    side(line, other.to),
  )
}

proof fn side_is_scaled(line: Segment, point: Point) {
  require has_ends_in_reach(line), is_in_reach(point), length_of(line) >= 1e-3
  claim side(line, point).abs() <= 1e9
  claim side(line, point)
    .is_near(seen_from(line, point).y * length_of(line), 1e-9 * length_of(line))
}

proof fn signs_agree(length: F64, a: F64, b: F64, side_a: F64, side_b: F64) {
  require 1e-3 <= length <= 3e4,
    a.abs() <= 5e4,
    b.abs() <= 5e4,
    side_a.abs() <= 1e9,
    side_b.abs() <= 1e9
  require side_a.is_near(a * length, 1e-9 * length), side_b.is_near(b * length, 1e-9 * length)
  require not (side_a * side_b < -1e-12)
  claim is_one_sided(a, b)

  prove if a > 0.0011 { side_a > 1.05e-6 }
  prove if b > 0.0011 { side_b > 1.05e-6 }
}

proof fn looks_straight(line: Segment, other: Segment, share: Share) {
  require has_ends_in_reach(line), has_ends_in_reach(other)
  claim is_on(
    seen_from(line, point_on(other, share)),
    seen_from(line, other.from),
    seen_from(line, other.to),
    share,
  )

  turning_keeps_straight(
    direction(line),
    point_on(other, share) - line.from,
    other.from - line.from,
    other.to - line.from,
    share,
  )
}

spec fn is_on(point: Point, a: Point, b: Point, share: Share) -> Bool {
  point.x.is_near(between(a.x, b.x, share), 1e-8)
    and point.y.is_near(between(a.y, b.y, share), 1e-8)
}

proof fn turning_keeps_straight(way: Point, point: Point, a: Point, b: Point, share: Share) {
  require way.x.abs() <= 1.001, way.y.abs() <= 1.001, is_seen(point), is_seen(a), is_seen(b)
  require point.x.is_near(between(a.x, b.x, share), 1e-9),
    point.y.is_near(between(a.y, b.y, share), 1e-9)
  claim is_on(turned(way, point), turned(way, a), turned(way, b), share)

  prove (way.x * point.x).is_near(way.x * between(a.x, b.x, share), 2e-9)
  prove (way.y * point.x).is_near(way.y * between(a.x, b.x, share), 2e-9)
  prove (way.x * point.y).is_near(way.x * between(a.y, b.y, share), 2e-9)
  prove (way.y * point.y).is_near(way.y * between(a.y, b.y, share), 2e-9)
}

proof fn nearer_despite_rounding(
  near: Point,
  exact_near: Point,
  near_x: F64,
  far: Point,
  exact_far: Point,
  far_x: F64,
) {
  require exact_near.x.abs() <= 2e5, exact_near.y.abs() <= 2e5
  require exact_far.x.abs() <= 2e5, exact_far.y.abs() <= 2e5
  require is_seen(near), is_seen(far), near_x.abs() <= 4e4, far_x.abs() <= 4e4
  require near.x.is_near(exact_near.x, 1e-8), near.y.is_near(exact_near.y, 1e-8)
  require far.x.is_near(exact_far.x, 1e-8), far.y.is_near(exact_far.y, 1e-8)
  require is_no_larger(exact_near.x - near_x, exact_far.x - far_x)
  require is_no_larger(exact_near.y, exact_far.y)
  claim (near.x - near_x).abs() <= (far.x - far_x).abs() + 0.0013
  claim near.y.abs() <= far.y.abs() + 0.0013

  prove near.y.abs() <= exact_near.y.abs() + 1e-7 and exact_far.y.abs() <= far.y.abs() + 1e-7
}

proof fn no_nearer_at_any_end(gap: F64, line: Segment, here: Share, other: Segment, there: Share) {
  require has_ends_in_reach(line), has_ends_in_reach(other)
  require is_below_ends(gap, line, other), is_end(here) or is_end(there)
  claim gap <= apart(point_on(line, here), point_on(other, there)) + 2e-4

  if is_end(there) {
    no_nearer_at_an_end(gap, line, here, other, there)
  } else {
    no_nearer_at_an_end(gap, other, there, line, here)
  }
}

proof fn no_nearer_at_an_end(gap: F64, line: Segment, share: Share, other: Segment, end: Share) {
  require has_ends_in_reach(line), has_ends_in_reach(other), is_end(end)
  require gap <= line.distance_to(other.from), gap <= line.distance_to(other.to)
  claim gap <= apart(point_on(line, share), point_on(other, end)) + 2e-4
  claim gap <= apart(point_on(other, end), point_on(line, share)) + 2e-4

  if end == 0.0 {
    prove line.distance_to(other.from) <= apart(point_on(line, share), other.from) + 1e-4
    no_nearer_when_rounded(gap, point_on(line, share), other.from, point_on(other, end))
  } else {
    prove line.distance_to(other.to) <= apart(point_on(line, share), other.to) + 1e-4
    no_nearer_when_rounded(gap, point_on(line, share), other.to, point_on(other, end))
  }
}

proof fn no_nearer_when_rounded(gap: F64, from: Point, exact: Point, rounded: Point) {
  require is_about_in_reach(from), is_in_reach(exact), is_about_in_reach(rounded)
  require rounded.x.is_near(exact.x, 1e-9), rounded.y.is_near(exact.y, 1e-9)
  require gap <= apart(from, exact) + 1e-4
  claim gap <= apart(from, rounded) + 2e-4 and gap <= apart(rounded, from) + 2e-4

  is_as_far_back(from, rounded)
  like_sides(exact.x - from.x, exact.y - from.y, rounded.x - from.x, rounded.y - from.y)
  stays_below(apart(from, exact), apart(from, rounded), apart(rounded, from))
}

proof fn stays_below(exact: F64, out: F64, back: F64) {
  require 0.0 <= exact <= 2e5, 0.0 <= out <= 2e5, 0.0 <= back <= 2e5
  require exact.is_near(out, 6e-6), out <= back + 2.0 * 1e-6 + 1e-6
  claim exact + 1e-4 <= out + 2e-4 and exact + 1e-4 <= back + 2e-4
}

proof fn is_as_far_back(a: Point, b: Point) {
  require is_about_in_reach(a), is_about_in_reach(b)
  claim 0.0 <= apart(a, b) <= 2e5 and 0.0 <= apart(b, a) <= 2e5
  claim apart(a, b) <= apart(b, a) + 2.0 * 1e-6 + 1e-6

  shorter_sides(b.x - a.x, b.y - a.y, a.x - b.x, a.y - b.y, 1e-6)
}
