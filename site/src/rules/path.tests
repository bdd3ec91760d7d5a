const conventional = bus.Model.conventional.build()

// Its front axle is at (0, 0).
const start = Pose { at: Point(-23.0, 0.0), heading: 0.0 }

fn can_drive(points: [Point], build: Build = conventional) -> Bool {
  first_too_tight(build, start, track(build, start, points)) is none
}

test "the track goes through every waypoint in even steps" {
  waypoints = [Point(40.0, 0.0), Point(90.0, 30.0), Point(100.0, 90.0)]
  points = track(conventional, start, waypoints)
  expect points[0] == Point(0.0, 0.0) and points.last() == waypoints[2]
  for waypoint in waypoints { expect points.any(it => it.distance_to(waypoint) < 0.8) }
  for i in 1..points.size {
    expect points[i].distance_to(points[i - 1]).is_near(1.5, 0.02)
  }
}

test "waypoints that are on top of each other do no harm" {
  (here, there) = (Point(0.0, 0.0), Point(30.0, 0.0))
  expect track(conventional, start, [here]) == [here]
  expect can_drive([here, there, there])
}

test "a straight sketch needs one waypoint, and a dot needs none" {
  expect fit(conventional, start, [Point(0.0, 0.0), Point(100.5, 0.0)]) == [Point(100.5, 0.0)]
  expect fit(conventional, start, [Point(3.0, 0.0)]) == []
}

test "a square corner is eased into a turn that the bus can make" {
  square = [Point(50.0, 0.0), Point(60.0, 0.0), Point(60.0, 10.0), Point(60.0, 200.0)]
  expect not can_drive(square)
  eased = fit(conventional, start, square)
  expect can_drive(eased)
  expect eased.size <= 14 and eased[eased.size - 1].distance_to(square[3]) < 1.0
}

test "any scribble becomes a path that the bus can drive" (
  model: bus.Model,
  spots: List<(i8, i8)>,
) {
  sketch = spots[..min(spots.size, 6)].map(((x, y)) => Point(F64(x), F64(y)))
  build = model.build()
  expect can_drive(fit(build, start, sketch), build: build)
}

test "any track passes its waypoints in the order that they're listed" (spots: List<(i8, i8)>) {
  waypoints = spots.map(((x, y)) => Point(F64(x), F64(y)))
  points = track(conventional, start, waypoints)
  var step = 0
  for waypoint in waypoints {
    step += points[step..].find_where(it => it.distance_to(waypoint) <= 1.125)
      else panic("it's missed")
  }

  // It doesn't wander, either.
  straight = geometry.length_along([points[0]] + waypoints)
  expect geometry.length_along(points) <= 1.4 * straight
}

test "a long straight doesn't bulge beside a tight corner" {
  points = track(conventional, start, [Point(300.0, 0.0), Point(304.0, 3.0)])
  expect points.all(it => it.y > -0.5)
}
