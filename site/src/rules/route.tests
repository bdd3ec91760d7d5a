import ./lots { Percent, build_from }

// Its rear axle can follow a circle of 28 ft.
const sample: Build = bus.Measurements {
  length: 40.0,
  width: 8.0,
  wheelbase: 24.0,
  nose: 4.0,
  turn_radius: 40.0,
}

const start = Pose { at: Point(0.0, 0.0), heading: 0.0 }

// The front axle goes round `center`, which is to the right if its y is positive.
fn circling(center: Point, steps: Int, build: Build = sample) -> List<Pose> {
  spoke = build.front_axle(start) - center
  step = center.y.sign() * step_length / spoke.length()
  track = List.filled_by(
    steps,
    i => center + Point.toward(spoke.angle() + F64(i) * step) * spoke.length(),
  )
  follow(build, start, track)
}

test "a turn just wider than the tightest is accepted, and one just tighter isn't" {
  side = each(1.0, -1.0)
  wider = circling(Point(0.0, 28.1 * side), 100)
  expect Route.accept(sample, wider).poses == wider
  expect Route.accept(sample, circling(Point(0.0, 27.9 * side), 100)) fails TooTight { reached: 1 }
}

test "the tightest turn is given at the outer front wheel" {
  // That wheel is 41 + 4 ft out and 24 ft ahead, and 45, 24 and 51 make a right triangle.
  expect (tightest_turn(sample, circling(Point(0.0, 41.0), 50)) else 0.0).is_near(51.0, 0.01)
  expect tightest_turn(sample, follow(sample, start, [Point(24.0, 0.0), Point(26.0, 0.0)])) is none
}

test "the rear wheels settle on the circle that the off-tracking formula gives" {
  // With the front axle on a circle of 40 ft, that's √(40² − 24²) = 32 ft.
  center = Point(24.0, 40.0)
  poses = circling(center, 300)
  expect poses[299].at.distance_to(center).is_near(32.0, 0.01)
}

test "behind a straight pull, the bus lines up as a tractrix does" {
  // The tangent of half the angle to the line falls by a factor of e with each wheelbase.
  track = List.filled_by(17, i => Point(24.0, 0.0) + Point.toward(0.6) * (F64(i) * 1.5))
  angle = 0.6 - follow(sample, start, track)[16].heading
  expect (angle / 2.0).tan().is_near(0.3.tan() / 1.0.exp(), 0.001)
}

test "a bus doesn't back up" {
  track = [Point(24.0, 0.0), Point(25.5, 0.0), Point(24.0, 0.0)]
  expect Route.accept(sample, follow(sample, start, track)) fails TooTight { reached: 2 }
}

test "on any track, the rear wheels roll the way they point and never slide" (
  picks: [Percent; 5],
  bends: List<i8>,
) {
  build = build_from(picks)
  var track: List<Point> = [Point(build.wheelbase, 0.0)], course = 0.0
  for bend in bends {
    course += F64(bend) / 200.0
    track.push(track[track.size - 1] + Point(course.cos(), course.sin()) * step_length)
  }

  // On an arc, the chord runs halfway between the headings at its ends.
  poses = follow(build, start, track)
  for i in 1..track.size {
    (rolled, halfway) =
      (poses[i].at - poses[i - 1].at, (poses[i].heading + poses[i - 1].heading) / 2.0)
    expect (rolled.y * halfway.cos() - rolled.x * halfway.sin()).abs() < 1e-9
  }
}

test "any bus is accepted on a circle just wider than its tightest, and refused just inside it" (
  picks: [Percent; 5],
  is_left: Bool,
) {
  build = build_from(picks)
  for extra in [0.2, -0.01] {
    // The outer front wheel is on this circle, whose center is in line with the rear axle.
    radius = build.turn_radius + extra
    aside = (radius * radius - build.wheelbase * build.wheelbase).sqrt() - build.width / 2.0
    poses = circling(Point(0.0, if is_left { -aside } else { aside }), 60, build: build)
    expect Route.as_far_as_possible(build, poses).poses.size == if extra > 0.0 { 60 } else { 1 }
  }
}

test "a bus can't get round a corner by sliding sideways" {
  crabbed = Pose { at: Point(0.5, each(1.4, -1.4, 0.001)), heading: 0.0 }
  expect Route.accept(sample, [start, crabbed]) fails TooTight { reached: 1 }
}
