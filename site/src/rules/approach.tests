import ./ground { Ground }
import ./lots { bus_by_rear_axle, pavement }
import ./way_in { way_in_of }
import ./bus

// Its body goes from x = 187 to 227, and its front axle is at 223.
const lone = bus_by_rear_axle("1", 200.0, 30.0)

test "a straight sketch to any part of the bay needs only its start" {
  end = Point(each(185.0, 200.0, 223.0, 229.0), 30.0)
  expect fit(lone, [Point(20.0, 30.0), end])
    == WayIn { waypoints: [Point(20.0, 30.0)], ends_in_bay: true }
}

test "a sketch that stops short of the bay stays short" {
  expect fit(lone, [Point(20.0, 30.0), Point(170.0, 30.0)])
    == WayIn { waypoints: [Point(20.0, 30.0), Point(170.0, 30.0)] }
}

test "any scribble becomes a line that the bus can drive" (model: bus.Model, spots: [(i8, i8); 5]) {
  parked = Bus("1", model.build(), Point(500.0, 500.0), 0.0)
  sketch = spots.map(((x, y)) => Point(F64(x), F64(y)))
  drawn = Bus { ..parked, way_in: fit(parked, sketch) }
  expect drawn.way_in.waypoints[0] == sketch[0]
  expect way_in_of(drawn, Ground([pavement()]), drawn.way_in.waypoints, 1.0).refusal
    is some(:misses_bay | :no_path)
}

test "a sketch that turns at once still starts straight" {
  drawn = Bus { ..lone, way_in: fit(lone, [Point(0.0, 0.0), Point(8.0, 0.0), Point(0.0, -3.0)]) }
  expect way_in_of(drawn, Ground([pavement()]), drawn.way_in.waypoints, 1.0).refusal
    is not some(:too_tight(_))
}
