import ./geometry { Point }
import ./ground { Ground, on_site }
import ./lots { Percent, build_from, bus_by_rear_axle, coming_from, pavement }
import ./plan { WayIn }
import ./way_in { way_in_of }

fn shuts_out(parked: Bus, arriving: Bus, clearance: F64 = 1.0) -> Bool {
  trip = way_in_of(arriving, Ground([pavement()]), arriving.way_in.waypoints[..1], clearance)
  expect trip.refusal is none
  is_in_way_in(Parked(parked), Arriving(arriving, trip, []), clearance)
}

// Its nose stops at x = 127.
const behind = coming_from(20.0, bus_by_rear_axle("1", 100.0, 30.0))

test "a bus may pull up close behind another, but not touch it" {
  expect [140.5, 140.02, 140.0, 139.0].map(x => shuts_out(bus_by_rear_axle("2", x, 30.0), behind))
    == [false, false, true, true]
}

test "a bus in the next lane needs the whole clearance, unless the bay is wholly behind it" {
  expect [140.0, 139.9].map(x => shuts_out(bus_by_rear_axle("2", x, 38.5), behind)) == [false, true]
}

test "buses that are nose to nose need the whole clearance" {
  expect [147.5, 148.0].map(x => shuts_out(lots.bus_by_middle("2", x, 30.0, 20.0), behind))
    == [true, false]
}

fn stopping_at(x: F64) -> Bus {
  Bus { ..behind, way_in: WayIn { waypoints: [Point(20.0, 30.0), on_site(Point(x, 30.0))] } }
}

test "bays that touch block, though the bus stops short and keeps the clearance" {
  expect shuts_out(bus_by_rear_axle("2", 140.0, 30.0), stopping_at(122.6), clearance: 0.25)
}

test "a bus that overshoots its bay is measured from where it stops" {
  expect [123.3, 123.4].map(x => shuts_out(bus_by_rear_axle("2", 140.4, 30.0), stopping_at(x)))
    == [false, true]
}

test "a bus that passes nearer than where it stops is shut out" {
  // It goes by the bus in front, round a loop, and then pulls up 6 in behind it.
  for (passing, is_shut_out) in [(0.3, true), (0.7, false)] {
    by = [300.0, 100.0, 80.0, 60.0].map(x => (x, 38.0 + passing))
    loop_back = [(-100.0, 60.0), (-300.0, 150.0), (-430.0, 50.0), (-320.0, -40.0), (-200.0, 20.0)]
    last = [-100.0, -80.0, -60.0].map(x => (x, 30.0))
    waypoints = (by + loop_back + last).map(((x, y)) => on_site(Point(x, y)))
    looping = Bus { ..behind, way_in: WayIn { waypoints, ends_in_bay: true } }
    expect shuts_out(bus_by_rear_axle("2", 140.5, 30.0), looping) == is_shut_out
  }
}

test "any bus may pull up behind another, though it's still turning as it stops" (
  picks: [Percent; 5],
  degrees: u16,
  aside: i8,
  inches: u8,
) {
  var arriving = Bus("1", build_from(picks), Point(0.0, 0.0), F64(degrees).to_radians())
  along = Point.toward(arriving.heading)
  start = arriving.pose().ahead(-150.0) + along.to_right() * (F64(aside) / 128.0)
  arriving.way_in = WayIn { waypoints: [on_site(start)], ends_in_bay: true }
  ahead = along * (arriving.build.length + F64(inches % 60 + 1) / 12.0)
  expect not shuts_out(Bus("2", arriving.build, ahead, arriving.heading), arriving, clearance: 5.0)
}
