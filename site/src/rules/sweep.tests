import ./ground { rectangle }
import ./lots { Percent, build_from }
import ./route

// It reaches 28 ft ahead of its rear axle, and 12 ft behind.
pub const sample: Build = bus.Measurements {
  length: 40.0,
  width: 8.0,
  wheelbase: 24.0,
  nose: 4.0,
  turn_radius: 40.0,
}

// It starts at (0, 0), facing east, and makes a quarter turn left about this point. Its inner side
// is 27 ft from there and its outer side 35 ft. So its tail is √(35² + 12²) = 37 ft away, and its
// nose √(35² + 28²) = 44.82 ft.
const center = Point(0.0, -31.0)

pub fn left_turn() -> Sweep {
  poses = List.filled_by(46, i => {
    heading = -(F64(i) * 2.0).to_radians()
    Pose { at: center + Point.toward(heading).to_right() * 31.0, heading }
  })

  Sweep(sample, poses)
}

fn post(degrees: F64, radius: F64) -> Outline {
  at = center + Point.toward(degrees.to_radians()) * radius
  rectangle(:building, at, at + 0.001).outline()
}

test "the nose reaches its whole circle, even between two steps" {
  degrees = 10.0 + F64(each(0..8)) / 4.0
  expect left_turn().comes_within(post(degrees, 44.75), 0.01)
  expect not left_turn().comes_within(post(degrees, 44.9), 0.01)
}

test "the inner side cuts in where no corner goes" {
  expect left_turn().comes_within(post(45.0, 26.1), 1.0)
  expect not left_turn().comes_within(post(45.0, 25.9), 1.0)
}

test "a step's patch covers the body all through that step, whichever way it turns" {
  from = Pose { at: Point(0.0, 0.0), heading: 1.0 }
  to = route.roll(sample, from, each(-0.7, -0.1, 0.0, 0.1, 0.7))
  body = Outline(sample.body(from.mix(to, each(0.0, 0.3, 1.0))))
  covered = patch(sample, from, to)
  for edge in body.edges {
    for tenth in 0..10 {
      point = edge.from.mix(edge.to, F64(tenth) / 10.0)
      expect covered.has(point) or covered.distance_to_edge(point) < 0.02
    }
  }
}

// Where a bus that starts at (0, 0) is after turning about (0, radius). Both are negative for a
// left turn.
pub fn turned(radius: F64, heading: F64) -> Pose {
  Pose { at: Point(radius * heading.sin(), radius * (1.0 - heading.cos())), heading }
}

test "a long tail can't swing through something in the middle of a step" {
  build: Build = bus.Measurements {
    length: 60.0,
    width: 9.0,
    wheelbase: 8.0,
    nose: 1.0,
    turn_radius: 12.0,
  }

  poses = route.Route.accept(build, [turned(5.0, 0.0), turned(5.0, 0.16)]).poses
  tail = build.body(turned(5.0, 0.08))[3]
  expect Sweep(build, poses).comes_within(Outline([tail]), 0.1)
}

test "any bus's patch covers its body all through a step, and little more" (
  picks: [Percent; 5],
  slack: Percent,
  is_left: Bool,
  is_long: Bool,
) {
  build = build_from(picks)
  radius = (bus.pivot_radius(build) + F64(slack)) * if is_left { -1.0 } else { 1.0 }

  // A path that has just one step can make it half as long again.
  step = if is_long { 2.25 } else { 1.5 }
  turn = radius.sign() * step / radius.hypot(build.wheelbase)
  covered = patch(build, turned(radius, 0.0), turned(radius, turn))
  bodies = List.filled_by(201, i => Outline(build.body(turned(radius, turn * F64(i) / 200.0))))
  for i in 0..=200 by 20 {
    for point in points_around(bodies[i], 40) { expect gap_to(covered, point) < 1e-6 }
  }

  // That's about an inch for an ordinary bus in its tightest turn.
  excess = turn.abs() * (step + 10.0 * turn.abs())
  for point in points_around(covered, 4) { expect bodies.any(it => gap_to(it, point) < excess) }
}

fn points_around(outline: Outline, per_edge: Size) -> List<Point> {
  outline.edges.flat_map(
    edge => List.filled_by(per_edge, i => edge.from.mix(edge.to, F64(i) / F64(per_edge)))
  )
}

fn gap_to(outline: Outline, point: Point) -> F64 {
  if outline.has(point) { 0.0 } else { outline.distance_to_edge(point) }
}
