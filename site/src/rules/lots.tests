// Small plans for tests, whose answers are easy to work out by hand.
import ./bus
import ./geometry { Point }
import ./ground { Shape, Surface, on_site, rectangle }
import ./plan { Bus, Plan, WayIn, lettered_in_order }

// A bus of 40 by 8 ft with its middle at (x, y), which drives straight east or west to `to_x`.
pub fn bus_by_middle(name: Str, x: F64, y: F64, to_x: F64) -> Bus {
  parked = Bus(name, bus.Model.conventional.build(), Point(x, y), Point(to_x - x, 0.0).angle())
  Bus { ..parked, waypoints: [on_site(Point(to_x, y))] }
}

// The same bus facing east, placed by the middle of its rear axle. Its body is from x - 13 to
// x + 27, and its front axle is at x + 23.
pub fn bus_by_rear_axle(name: Str, x: F64, y: F64, to_x: F64 = 280.0) -> Bus {
  placed = Bus(name, bus.Model.conventional.build(), Point(x, y), 0.0)
  Bus { ..placed, at: on_site(Point(x, y)), waypoints: [on_site(Point(to_x, y))] }
}

// Bus 1, with the middle of its rear axle `at` a point, faces the `end` of its path.
pub fn heading_for(end: Point, at: Point) -> Bus {
  Bus {
    ..bus_by_rear_axle("1", at.x, at.y),
    heading: (end - at).angle(),
    waypoints: [on_site(end)],
  }
}

// A driveway of 300 by 60 ft, with a sidewalk along its south side and an exit at each end.
pub fn two_exit_lot(take buses: List<Bus>) -> Plan {
  shapes = [
    rectangle(:driveway, Point(0.0, 0.0), Point(300.0, 60.0)),
    rectangle(:sidewalk, Point(0.0, 60.0), Point(300.0, 75.0)),
  ]

  Plan {
    ..Plan.empty(),
    title: "Test lot",
    shapes,
    exits: [Point(20.0, 30.0), Point(280.0, 30.0)],
    buses: lettered_in_order(buses),
  }
}

// A driveway of 340 by 60 ft, with no sidewalk, and one exit at (280, 30).
pub fn one_exit_lot(take buses: List<Bus>) -> Plan {
  shapes = [rectangle(:driveway, Point(0.0, 0.0), Point(340.0, 60.0))]
  Plan { ..two_exit_lot(buses), shapes, exits: [Point(280.0, 30.0)] }
}

// Bus 1 drives east through the one-exit lot, which has one more rectangle. Its rear axle starts at
// x = 50, and its wheels are at y = 26 and 34.
pub fn one_bus_passing(surface: Surface, low: Point, high: Point) -> Plan {
  var layout = one_exit_lot([bus_by_rear_axle("1", 50.0, 30.0)])
  layout.shapes.push(rectangle(surface, low, high))
  layout
}

// The same plan, with just these buses ticked to leave first.
pub fn ticking(take layout: Plan, names: Str) -> Plan {
  for edit parked in layout.buses { parked.leaves_first = names.words().list().has(parked.name) }
  layout
}

// The bus comes in straight along its own y.
pub fn coming_from(from_x: F64, parked: Bus) -> Bus {
  Bus {
    ..parked,
    way_in: WayIn { waypoints: [on_site(Point(from_x, parked.at.y))], ends_in_bay: true },
  }
}

// The one-exit lot, with an entrance at (20, 30). Buses 1, 2 and so on face east, and come in from
// x = 20.
pub fn lot_with_entrance(places: [(F64, F64)]) -> Plan {
  buses = List.filled_by(
    places.size,
    i => coming_from(20.0, bus_by_rear_axle("{i + 1}", places[i].0, places[i].1)),
  )
  Plan { ..one_exit_lot(buses), entrances: [Point(20.0, 30.0)] }
}

// 1 and 2 come in from opposite ends, each through the other's bay, and then leave back to back.
pub fn crossed_ways() -> Plan {
  buses = [
    coming_from(20.0, bus_by_rear_axle("1", 200.0, 30.0)),
    coming_from(320.0, bus_by_middle("2", 113.0, 30.0, 20.0)),
  ]
  Plan {
    ..two_exit_lot(buses),
    shapes: one_exit_lot([]).shapes,
    entrances: [Point(20.0, 30.0), Point(320.0, 30.0)],
  }
}

// 1 is behind 2, which is behind 3, with `gap` feet between their bumpers.
pub fn nose_to_tail(gap: F64) -> Plan {
  one_exit_lot(
    List.filled_by(3, i => bus_by_rear_axle("{i + 1}", 20.0 + F64(i) * (40.0 + gap), 30.0))
  )
}

// 2 is `parked` feet behind 1. 1 drives round a loop, and comes back `passing` feet from its side.
pub fn doubling_back(parked: F64, passing: F64) -> Plan {
  var front = bus_by_rear_axle("1", 0.0, 0.0)
  lane = 8.0 + passing
  turn = [(150.0, 0.0), (260.0, -50.0), (330.0, 0.0), (260.0, 60.0), (190.0, 30.0)]
  back = [140.0, 120.0, 100.0, 80.0, -150.0].map(x => (x, lane))
  front.waypoints = (turn + back).map(((x, y)) => on_site(Point(x, y)))
  Plan {
    ..two_exit_lot([front, bus_by_rear_axle("2", -40.0 - parked, 0.0)]),
    shapes: [pavement()],
    exits: [on_site(Point(-150.0, lane)), Point(280.0, 0.0)],
  }
}

// A driveway over the whole site.
pub fn pavement() -> Shape {
  rectangle(:driveway, Point(-1500.0, -1500.0), Point(1500.0, 1500.0))
}

// 7 is behind 8, which is behind 9. 5 is in the next lane, 2 ft clear of them.
pub fn queue() -> Plan {
  two_exit_lot([
    bus_by_middle("7", 80.0, 35.0, 280.0),
    bus_by_middle("9", 180.0, 35.0, 280.0),
    bus_by_middle("8", 130.0, 35.0, 280.0),
    bus_by_middle("5", 80.0, 25.0, 280.0),
  ])
}

// 1 and 2 face each other, and 3 is stuck behind 1. 3 is far enough over for 2 to pass it.
pub fn standoff() -> Plan {
  two_exit_lot([
    bus_by_middle("3", 70.0, 24.0, 280.0),
    bus_by_middle("1", 120.0, 30.0, 280.0),
    bus_by_middle("2", 200.0, 36.0, 20.0),
  ])
}

pub type Percent = Int where 0 <= it <= 100

fn part_way(low: F64, high: F64, percent: Percent) -> F64 {
  min(low + (high - low) * F64(percent) / 100.0, high).round()
}

// Any bus that can be entered, in whole feet. Each percentage picks from one measurement's range.
pub fn build_from(picks: [Percent; 5]) -> bus.Build {
  (wheelbase, nose) = (part_way(8.0, 35.0, picks[0]), part_way(1.0, 12.0, picks[1]))
  bus.Measurements {
    length: part_way(max(wheelbase + nose + 1.0, 15.0), 60.0, picks[2]),
    width: part_way(6.0, 9.0, picks[3]),
    wheelbase,
    nose,
    turn_radius: part_way(wheelbase + 4.0, 100.0, picks[4]),
  }
}
