// Why two outlines whose boxes are far apart needn't be measured edge by edge.
part of geometry

proof fn far_boxes_keep_clear(one: Outline, other: Outline, margin: F64) {
  require can_measure(one, other, margin), not one.bounds.is_near(other.bounds, margin)
  claim keep_clear(one, other, margin)

  prove every edge in one.edges { is_clear_of(other, edge, margin) } by {
    far_box_is_clear(other, edge, one.bounds, margin)
  }

  prove every corner in other.corners { not is_inside(one, corner) } by {
    far_boxes_share_nothing(one.bounds, other.bounds, margin, corner)
  }
}

proof fn far_box_is_clear(outline: Outline, line: Segment, box: Bounds, margin: F64) {
  require has_corners_in_reach(outline), has_ends_in_reach(line), is_margin(margin)
  require is_in_box(box, line.from), is_in_box(box, line.to), are_far(box, outline.bounds, margin)
  claim is_clear_of(outline, line, margin)

  far_boxes_share_nothing(box, outline.bounds, margin, line.from)
  prove every edge in outline.edges { stay_apart(edge, line, margin) } by {
    far_lines_stay_apart(edge, outline.bounds, line, box, margin)
  }
}

spec fn are_far(one: Bounds, other: Bounds, margin: F64) -> Bool {
  not one.is_near(other, margin) or not other.is_near(one, margin)
}

proof fn far_boxes_share_nothing(one: Bounds, other: Bounds, margin: F64, point: Point) {
  require is_margin(margin), is_in_reach(point), are_far(one, other, margin)
  claim not (is_in_box(one, point) and is_in_box(other, point))
}

proof fn far_lines_stay_apart(
  line: Segment,
  box: Bounds,
  other: Segment,
  other_box: Bounds,
  margin: F64,
) {
  require has_ends_in_reach(line), is_in_box(box, line.from), is_in_box(box, line.to)
  require has_ends_in_reach(other), is_in_box(other_box, other.from), is_in_box(other_box, other.to)
  require is_margin(margin), are_far(box, other_box, margin)
  claim stay_apart(line, other, margin)

  prove every here: Share {
    every there: Share {
      margin <= apart(point_on(line, here), point_on(other, there)) + 0.005
    }
  } by {
    (a, b) = (point_on(line, here), point_on(other, there))
    far_points_are_apart(
      a,
      boxed(line, here, box),
      box,
      b,
      boxed(other, there, other_box),
      other_box,
      margin,
    )
  }
}

// A point of the line, with any rounding that took it out of the box undone.
spec fn boxed(line: Segment, share: Share, box: Bounds) -> Point {
  opaque

  require has_ends_in_reach(line), is_in_box(box, line.from), is_in_box(box, line.to)
  claim is_rounding_of(point_on(line, share), result) and is_in_box(box, result)

  Point {
    x: kept_between(line.from.x, line.to.x, share),
    y: kept_between(line.from.y, line.to.y, share),
  }
}

spec fn kept_between(a: F64, b: F64, share: Share) -> F64 {
  opaque

  require a.abs() <= proved_reach, b.abs() <= proved_reach
  claim is_between(result, a, b)
    and result.abs() <= proved_reach
    and result.is_near(between(a, b, share), 1e-8)

  proof keeps_its_way(a, b, 0.0, share)
  proof keeps_its_way(a, b, share, 1.0)

  if a <= b { between(a, b, share).clamp(a, b) } else { between(a, b, share).clamp(b, a) }
}

spec fn is_rounding_of(point: Point, exact: Point) -> Bool {
  is_about_in_reach(point)
    and is_in_reach(exact)
    and exact.x.is_near(point.x, 1e-8)
    and exact.y.is_near(point.y, 1e-8)
}

proof fn far_points_are_apart(
  a: Point,
  exact_a: Point,
  box_a: Bounds,
  b: Point,
  exact_b: Point,
  box_b: Bounds,
  margin: F64,
) {
  require is_rounding_of(a, exact_a), is_in_box(box_a, exact_a)
  require is_rounding_of(b, exact_b), is_in_box(box_b, exact_b)
  require is_margin(margin), are_far(box_a, box_b, margin)
  claim margin <= apart(a, b) + 0.005

  diagonal_is_longest(b.x - a.x, b.y - a.y)
  far_one_way(exact_a, box_a, exact_b, box_b, margin)
  if differ_by(exact_a.x, exact_b.x, margin) {
    side_is_long(a.x, exact_a.x, b.x, exact_b.x, margin, apart(a, b))
  } else {
    side_is_long(a.y, exact_a.y, b.y, exact_b.y, margin, apart(a, b))
  }
}

spec fn differ_by(a: F64, b: F64, margin: F64) -> Bool {
  a - margin > b or a > b + margin or b - margin > a or b > a + margin
}

proof fn far_one_way(a: Point, box_a: Bounds, b: Point, box_b: Bounds, margin: F64) {
  require is_in_reach(a), is_in_box(box_a, a), is_in_reach(b), is_in_box(box_b, b)
  require is_margin(margin), are_far(box_a, box_b, margin)
  claim differ_by(a.x, b.x, margin) or differ_by(a.y, b.y, margin)

  is_farther_inside(box_a.low.x, a.x, box_b.high.x, b.x, margin)
  is_farther_inside(box_b.low.x, b.x, box_a.high.x, a.x, margin)
  is_farther_inside(box_a.low.y, a.y, box_b.high.y, b.y, margin)
  is_farther_inside(box_b.low.y, b.y, box_a.high.y, a.y, margin)
}

proof fn is_farther_inside(low: F64, above: F64, high: F64, below: F64, margin: F64) {
  require above.abs() <= proved_reach, below.abs() <= proved_reach
  require low <= above, below <= high, is_margin(margin)
  claim low - margin <= above - margin and below + margin <= high + margin
}

proof fn side_is_long(a: F64, exact_a: F64, b: F64, exact_b: F64, margin: F64, feet: F64) {
  require a.abs() <= 2e4, exact_a.abs() <= proved_reach, exact_a.is_near(a, 1e-8)
  require b.abs() <= 2e4, exact_b.abs() <= proved_reach, exact_b.is_near(b, 1e-8)
  require is_margin(margin), differ_by(exact_a, exact_b, margin)
  require 0.0 <= feet <= 2e5, (b - a).abs() <= feet + 1e-7
  claim margin <= feet + 0.005
}
