// Its rear axle can follow a circle of 28 ft.
const sample: Build = bus.Measurements {
  length: 40.0,
  width: 8.0,
  wheelbase: 24.0,
  nose: 4.0,
  turn_radius: 40.0,
}

const start = Pose { at: Point(0.0, 0.0), heading: 0.0 }

// The front axle goes round `center`, which is to the right if its y is positive.
fn circling(center: Point, steps: Int) -> List<Pose> {
  spoke = sample.front_axle(start) - center
  step = center.y.sign() * step_length / spoke.length()
  track = List.filled_by(
    steps,
    i => center + Point.toward(spoke.angle() + F64(i) * step) * spoke.length(),
  )
  follow(sample, start, track)
}

test "a turn just wider than the tightest is accepted, and one just tighter isn't" {
  side = each(1.0, -1.0)
  wider = circling(Point(0.0, 28.1 * side), 100)
  expect Route.accept(sample, wider).poses == wider
  expect Route.accept(sample, circling(Point(0.0, 27.9 * side), 100)) fails TooTight { reached: 1 }
}

test "the tightest turn is given at the outer front wheel" {
  // That wheel is 41 + 4 ft out and 24 ft ahead, and 45, 24 and 51 make a right triangle.
  expect (tightest_turn(sample, circling(Point(0.0, 41.0), 50)) else 0.0).is_near(51.0, 0.01)
  expect tightest_turn(sample, follow(sample, start, [Point(24.0, 0.0), Point(26.0, 0.0)])) is none
}

test "the rear wheels settle on the circle that the off-tracking formula gives" {
  // With the front axle on a circle of 40 ft, that's √(40² − 24²) = 32 ft.
  center = Point(24.0, 40.0)
  poses = circling(center, 300)
  expect poses[299].at.distance_to(center).is_near(32.0, 0.01)
}

test "behind a straight pull, the bus lines up as a tractrix does" {
  // The tangent of half the angle to the line falls by a factor of e with each wheelbase.
  track = List.filled_by(17, i => Point(24.0, 0.0) + Point.toward(0.6) * (F64(i) * 1.5))
  angle = 0.6 - follow(sample, start, track)[16].heading
  expect (angle / 2.0).tan().is_near(0.3.tan() / 1.0.exp(), 0.001)
}

test "a bus doesn't back up" {
  track = [Point(24.0, 0.0), Point(25.5, 0.0), Point(24.0, 0.0)]
  expect Route.accept(sample, follow(sample, start, track)) fails TooTight { reached: 2 }
}
