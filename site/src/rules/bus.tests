// A 3-4-5 triangle: the outer rear wheel is on a circle of 32 ft, and the axle's middle 4 ft
// inside.
const sample: Build = Measurements {
  length: 40.0,
  width: 8.0,
  wheelbase: 24.0,
  nose: 4.0,
  turn_radius: 40.0,
}

expect pivot_radius(sample) == 28.0

test "the body and the wheels are placed from the rear axle" {
  pose = Pose { at: Point(100.0, 50.0), heading: 0.0 }
  expect sample.body(pose)
    == [Point(128.0, 46.0), Point(128.0, 54.0), Point(88.0, 54.0), Point(88.0, 46.0)]
  expect sample.wheels(pose)
    == [Point(124.0, 46.0), Point(124.0, 54.0), Point(100.0, 54.0), Point(100.0, 46.0)]
  expect sample.middle(pose) == Point(108.0, 50.0)
}

test "a bus that couldn't be built has a flaw" {
  expect Measurements { ..sample, length: F64.nan() }.flaw() == :length
  expect Measurements { ..sample, width: 96.0 }.flaw() == :width
  expect Measurements { ..sample, wheelbase: 276.0 }.flaw() == :wheelbase
  expect Measurements { ..sample, nose: 0.0 }.flaw() == :nose
  expect Measurements { ..sample, length: 28.5 }.flaw() == :no_tail
  expect Measurements { ..sample, turn_radius: 27.9 }.flaw() == :turn_radius
  expect Measurements { ..sample, length: 29.0, turn_radius: 28.0 }.flaw() is none
}
