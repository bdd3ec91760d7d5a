import ../geometry { Point }
import ../lots { lot_with_entrance, queue, standoff }

test "a queue arrives from the front, with no warning for starting off the driveway" {
  found = Review.of_arrivals(lot_with_entrance([(100.0, 30.0), (150.0, 30.0), (200.0, 30.0)]))
  expect found.blockers == [[1, 2], [2], []] and found.verdict == :order([2, 1, 0])
  expect found.trips.flat_map(it => it.hazards) == []
}

test "a way in may pass a bay at exactly the clearance" {
  layout = lot_with_entrance([(100.0, 18.0), (200.0, 27.0)])
  found = Review.of_arrivals(layout)
  expect found.blockers == [[], []] and found.verdict == :order([0, 1])
  wider = Review.of_arrivals(Plan { ..layout, clearance: 1.5 })
  expect wider.blockers == [[1], []] and wider.verdict == :order([1, 0])
}

test "buses arrive nose to tail, unless they touch" {
  expect Review.of_arrivals(lot_with_entrance([
    (100.0, 30.0), (140.5, 30.0), (181.0, 30.0),
  ])).verdict == :order([2, 1, 0])
  touching = Review.of_arrivals(lot_with_entrance([(100.0, 30.0), (140.0, 30.0), (180.0, 30.0)]))
  expect touching.verdict is :circles(_) and touching.buses_that_are(:in_circle) == [0, 1, 2]
}

test "a bus whose tail is exactly 20 ft from an entrance isn't in it, and one that's any nearer is" {
  clear = Review.of_arrivals(lot_with_entrance([(53.0, 30.0), (200.0, 18.0)]))
  expect clear.blockers == [[], []] and clear.verdict == :order([0, 1])
  nearer = Review.of_arrivals(lot_with_entrance([(52.5, 30.0), (200.0, 18.0)]))
  expect nearer.verdict == :order([1, 0]) and nearer.gate_blockers(0) == [1]
  expect Review.of_arrivals(lot_with_entrance([(52.5, 30.0), (200.0, 30.0)])).gate_blockers(0) == []
}

test "a bus that's parked in one entrance doesn't wait for those that use another" {
  var layout = lot_with_entrance([(52.5, 30.0), (200.0, 18.0)])
  layout.entrances.push(Point(100.0, 18.0))
  layout.buses[1] = lots.coming_from(100.0, layout.buses[1])
  expect Review.of_arrivals(layout).blockers == [[], []]
}

test "buses can be a circle on the way in, and free on the way out" {
  expect Review.of_arrivals(lots.crossed_ways()).verdict == :circles([[0, 1]])
  expect Review.of_departures(lots.crossed_ways()).blockers == [[], []]
}

test "each turn goes to the earliest letter that can come, whatever order the buses were placed in" {
  // The first waits for the second, and the others wait for nobody.
  var layout = lot_with_entrance([(100.0, 30.0), (200.0, 30.0), (200.0, 18.0), (200.0, 42.0)])
  layout.buses[2].bay = "AA"
  layout.buses[3].bay = "Z"
  expect Review.of_arrivals(layout).verdict == :order([1, 0, 3, 2])
}

test "there's no arrival order while a way in is missing or refused, and nobody waits for that bus" {
  var layout = lot_with_entrance([(100.0, 30.0), (200.0, 30.0)])
  layout.buses[1].way_in = each(plan.WayIn {}, lots.coming_from(40.5, layout.buses[1]).way_in)
  found = Review.of_arrivals(layout)
  expect found.verdict == :unfinished and found.blockers == [[], []]
  expect Review.of_departures(layout).verdict == :order([1, 0])
}

test "an earlier review makes no difference to the arrivals" {
  before = lot_with_entrance([(100.0, 30.0), (200.0, 30.0)])
  var layout = copy before
  match each(0..6) {
    0 => layout.buses[1].at = Point(200.0, 18.0)
    1 => layout.buses[1].way_in.waypoints[0] = Point(45.0, 30.0)
    2 => layout.buses[1].way_in.ends_in_bay = false
    3 => layout.entrances[0] = Point(60.0, 30.0)
    4 => layout.shapes[0].surface = :sidewalk
    else => layout.buses[0].build.width = 9.0
  }

  for earlier in [Review.of_arrivals(before), Review.of_departures(before)] {
    expect Review.of_arrivals(layout, earlier: earlier) == Review.of_arrivals(layout)
    expect Review.of_departures(layout, earlier: earlier) == Review.of_departures(layout)
  }
}

test "entrances and ways in change nothing about the departures" (
  entrances: [(u8, i8); 2],
  ways: [([(u8, i8); 2], Bool); 3],
) {
  var layout = each(queue(), standoff())
  before = Review.of_departures(layout)
  layout.entrances = entrances.map(((x, y)) => ground.on_site(Point(F64(x), F64(y))))
  for i, (points, ends_in_bay) in ways {
    waypoints = points.map(((x, y)) => ground.on_site(Point(F64(x), F64(y))))
    layout.buses[i].way_in = plan.WayIn { waypoints, ends_in_bay }
  }

  after = Review.of_departures(layout)
  expect (after.trips, after.blockers, after.verdict)
    == (before.trips, before.blockers, before.verdict)
}
