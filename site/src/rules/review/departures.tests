import ../geometry { Point }
import ../lots {
  Percent, build_from, bus_by_middle, bus_by_rear_axle, one_bus_passing, one_exit_lot, pavement,
  queue, standoff, two_exit_lot,
}
import ../path

test "a queue leaves from the front, and the next lane doesn't wait for it" {
  found = Review.of_departures(queue())
  expect found.blockers == [[1, 2], [], [1], []]
  expect found.verdict == :order([1, 3, 2, 0])
  expect found.buses_that_are(:free) == [1, 3] and found.held_up_by(1) == [0, 2]
  expect found.in_turn([0, 1, 2]) == [1, 2, 0]
}

test "with more clearance than there is between the lanes, neighbors block each other" {
  expect Review.of_departures(Plan { ..queue(), clearance: 1.9 }).verdict is :order(_)
  expect Review.of_departures(Plan { ..queue(), clearance: 2.1 }).verdict == :circles([[0, 3]])
}

test "buses that face each other are named, even while another has no path" {
  var layout = standoff()
  expect Review.of_departures(layout).buses_that_are(:waiting) == [0]
  layout.buses[0].waypoints = []
  expect Review.of_departures(layout).verdict == :circles([[1, 2]])
}

test "there's no order while a path is missing, stops short or hits a building" {
  var layout = two_exit_lot([
    bus_by_middle("1", 80.0, 10.0, 280.0), bus_by_middle("2", 80.0, 30.0, 259.0),
    bus_by_middle("3", 80.0, 45.0, 280.0),
  ])
  layout.buses[0].waypoints = []
  layout.shapes.push(ground.rectangle(:building, Point(150.0, 48.5), Point(160.0, 58.0)))
  found = Review.of_departures(layout)
  expect found.trips.map(it => it.refusal) == [:no_path, :misses_exit, :hits_building]
  expect found.verdict == :unfinished
}

test "the same path is accepted for one bus, and too tight for one that turns wider" {
  // The path leaves at 30°, and 23 ft / tan 30° = 39.84 ft. So the outer front wheel is on a circle
  // of √(43.84² + 23²) = 49.5 ft, which widens a little during the first step.
  var layout = two_exit_lot([bus_by_middle("1", 229.36, 10.0, 280.0)])
  layout.buses[0].waypoints = [Point(280.0, 30.0)]
  layout.buses[0].build.turn_radius = 49.5
  expect Review.of_departures(layout).verdict == :order([0])
  layout.buses[0].build.turn_radius = 52.0
  expect Review.of_departures(layout).trips[0].refusal is some(:too_tight(_))
  expect Review.of_departures(layout).verdict == :unfinished
}

test "an earlier review makes no difference to the answer" {
  var layout = queue()
  match each(0..12) {
    0 => layout.buses[1].at = Point(173.0, 20.0)
    1 => layout.buses[1].waypoints = []
    2 => layout.exits.clear()
    3 => layout.shapes[0].surface = :sidewalk
    4 => layout.buses.push(Bus { ..bus_by_middle("4", 200.0, 25.0, 280.0), bay: "E" })
    5 => layout.buses[3].build.width = 9.0
    6 => layout.buses[3].heading = 0.1
    7 => layout.buses[3].waypoints[0] = Point(280.0, 35.0)
    8 => layout.shapes[0].corners[1].at = Point(300.0, 50.0)
    9 => layout.clearance = 2.1
    10 => layout.buses[0].leaves_first = true
    else => _ = layout.buses.remove(0)
  }

  expect Review.of_departures(layout, earlier: Review.of_departures(queue()))
    == Review.of_departures(layout)
}

test "buses that are parked exactly the clearance apart don't block each other" {
  to_x = each(280.0, 20.0)
  layout =
    two_exit_lot([bus_by_middle("1", 150.0, 10.0, to_x), bus_by_middle("2", 150.0, 19.0, to_x)])
  expect Review.of_departures(layout).verdict == :order([0, 1])
}

test "lanes that are exactly the clearance apart are free, and any nearer are not" (
  picks: [Percent; 5],
  x: i8,
  y: i8,
  degrees: u16,
  tenths: u8,
  is_nearer: Bool,
) {
  (build, heading) = (build_from(picks), F64(degrees).to_radians())
  var layout = Plan { ..Plan.empty(), shapes: [pavement()], clearance: F64(tenths % 50 + 1) / 10.0 }
  gap = layout.clearance - if is_nearer { 0.001 } else { 0.0 }
  for lane in 0..2 {
    aside = Point.toward(heading).to_right() * (F64(lane) * (build.width + gap))
    parked = Bus("{lane}", build, Point(F64(x), F64(y)) * 9.0 + aside, heading)
    exit = ground.on_site(parked.pose().ahead(100.0))
    layout.exits.push(exit)
    layout.buses.push(Bus { ..parked, bay: layout.unused_letter(), waypoints: [exit] })
  }

  expect Review.of_departures(layout).verdict
    == if is_nearer { :circles([[0, 1]]) } else { :order([0, 1]) }
}

test "a bus whose nose is exactly 20 ft from an exit isn't in it, and one that's any nearer is" {
  passing = bus_by_rear_axle("2", 50.0, 18.0)
  expect Review.of_departures(one_exit_lot([passing, bus_by_rear_axle("1", 233.0, 30.0)])).blockers
    == [[], []]
  expect Review.of_departures(one_exit_lot([passing, bus_by_rear_axle("1", 233.5, 30.0)])).blockers
    == [[1], []]
}

test "a wall that's exactly the clearance from a path is clear, and any nearer is not" (
  picks: [Percent; 5],
  degrees: u16,
  tenths: u8,
  is_nearer: Bool,
) {
  var parked = Bus("1", build_from(picks), Point(0.0, 0.0), F64(degrees).to_radians())
  parked.waypoints = [ground.on_site(parked.pose().ahead(150.0))]
  var layout = Plan { ..Plan.empty(), exits: parked.waypoints, buses: [parked] }
  layout.clearance = F64(tenths % 50 + 1) / 10.0
  aside = parked.build.width / 2.0 + layout.clearance - if is_nearer { 0.001 } else { 0.0 }
  corners = [(60.0, aside), (90.0, aside), (90.0, 20.0)].map(((ahead, right)) => ground.Corner {
    at: ground.on_site(
      parked.pose().ahead(ahead) + Point.toward(parked.heading).to_right() * right
    ),
    radius: 0.0,
  })

  layout.shapes = [pavement(), ground.Shape { surface: :building, corners }]
  expect Review.of_departures(layout).trips[0].refusal
    == if is_nearer { :near_building } else { none }
}

test "a new clearance judges a path again, though nothing else has changed" {
  layout = one_bus_passing(:building, Point(120.0, 34.5), Point(200.0, 60.0))
  found =
    Review.of_departures(Plan { ..layout, clearance: 0.25 }, earlier: Review.of_departures(layout))
  expect found.verdict == :order([0])
    and Review.of_departures(layout, earlier: found).verdict == :unfinished
}

test "a path that misses the exit keeps that reason, though it's near a wall too" {
  var layout = one_exit_lot([bus_by_rear_axle("1", 50.0, 30.0, to_x: 220.0)])
  layout.shapes.push(ground.rectangle(:building, Point(120.0, 34.5), Point(200.0, 60.0)))
  expect Review.of_departures(layout).trips[0].refusal == :misses_exit
}

test "any bus may pull away from one that's right behind it, however sharply it turns" (
  picks: [Percent; 5],
  degrees: u16,
  aside: i8,
  inches: u8,
  tenths: u8,
) {
  var front = Bus("1", build_from(picks), Point(0.0, 0.0), F64(degrees).to_radians())
  along = Point.toward(front.heading)
  end = front.pose().ahead(200.0) + along.to_right() * (F64(aside) * 2.0)
  front.waypoints = path.fit(front.build, front.pose(), [end]).map(ground.on_site)
  back = along * -(front.build.length + F64(inches % 72 + 1) / 12.0)
  layout = Plan {
    ..two_exit_lot([front, Bus("2", front.build, back, front.heading)]),
    clearance: F64(tenths % 50 + 1) / 10.0,
    shapes: [pavement()],
    exits: [ground.on_site(end)],
  }

  expect Review.of_departures(layout).standing(0) == :free
}

test "a bus in the next lane needs the whole clearance, unless it's wholly behind" {
  // Bus 1's rear bumper is at x = 87, and bus 2's nose is 27 ft ahead of where it's placed.
  front = bus_by_rear_axle("1", 100.0, 30.0)
  expect Review.of_departures(one_exit_lot([front, bus_by_rear_axle("2", 60.0, 38.5)])).verdict
    == :order([0, 1])
  expect Review.of_departures(one_exit_lot([front, bus_by_rear_axle("2", 60.1, 38.5)])).verdict
    == :circles([[0, 1]])
}

test "buses that are parked tail to tail are both free, unless they touch" {
  west = bus_by_middle("1", 100.0, 30.0, 20.0)
  expect Review.of_departures(two_exit_lot([west, bus_by_middle("2", 140.5, 30.0, 280.0)])).blockers
    == [[], []]
  expect Review.of_departures(two_exit_lot([west, bus_by_middle("2", 140.0, 30.0, 280.0)])).blockers
    == [[1], [0]]
}

test "a bus that's behind still blocks a path that comes back nearer, and within the clearance" {
  for (parked, passing, waits) in [
    (0.5, 0.3, true), (0.5, 0.7, false), (3.0, 0.7, true), (3.0, 1.2, false),
  ] {
    expect Review.of_departures(lots.doubling_back(parked, passing)).blockers[0].has(1) == waits
  }
}
