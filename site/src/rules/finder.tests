import ./examples { Example }
import ./lots {
  bus_by_middle, bus_by_rear_axle, lot_with_entrance, one_exit_lot, queue, two_exit_lot,
}
import ./review { Review }
import ./bus

fn review_with_found_path(take layout: Plan, position: Int) -> Review? {
  layout.buses[position].waypoints = try find_path(layout, Ground(layout.shapes), position)
  Review.of_departures(layout)
}

test "it goes round a parked bus where there's room" {
  layout =
    two_exit_lot([bus_by_middle("1", 100.0, 30.0, 280.0), bus_by_middle("2", 170.0, 30.0, 280.0)])
  expect review_with_found_path(layout, 0)?.standing(0) == :free
}

test "every bus in the crowded loop is found a path that stays on the driveway" {
  set_time_limit(120s)
  layout = Example.crowded_loop.plan()
  for position in 0..14 {
    trip =
      (review_with_found_path(layout, position) else panic("none for {position}")).trips[position]
    expect trip.refusal is none
    expect not trip.hazards.any(it => it.danger is :rear_wheel_off | :front_wheel_off)
  }
}

test "every bus in the other examples is found a path" {
  set_time_limit(120s)
  layout = each(Example.angled_bays, Example.gridlock).plan()
  for position in 0..layout.buses.size {
    expect review_with_found_path(layout, position) is some(found)
      and found.trips[position].refusal is none
  }
}

test "there's no path without an exit, or without room to turn round" {
  expect review_with_found_path(Plan { ..queue(), exits: [] }, 1) is none
  expect review_with_found_path(Plan { ..queue(), exits: [Point(20.0, 30.0)] }, 1) is none
}

test "a path that would swing the tail into a building isn't offered" {
  long_tail = lots.build_from([0, 0, 93, 0, 0])
  var layout = two_exit_lot([plan.Bus("1", long_tail, Point(20.0, 10.0), 0.0)])
  layout.shapes.push(ground.rectangle(:building, Point(0.0, 0.0), Point(10.0, 5.0)))
  layout.clearance = 0.1
  expect review_with_found_path(layout, 0)?.standing(0) != :refused
}

test "a bus that's parked at the exit is found a short path" {
  expect review_with_found_path(two_exit_lot([bus_by_middle("1", 255.0, 30.0, 295.0)]), 0)
      ?.standing(0)
    == :free
}

test "it goes round a narrow divider, wherever that falls in a step" {
  x = 150.0 + F64(each(0..6)) / 2.0
  var layout = two_exit_lot([bus_by_middle("1", 80.0, 20.0, 280.0)])
  layout.exits = [Point(280.0, 20.0)]
  layout.shapes.push(ground.rectangle(:lawn, Point(x, 0.0), Point(x + 0.5, 35.0)))
  found = review_with_found_path(layout, 0) else panic("none was found")
  expect found.trips[0].refusal is none
  expect found.trips[0].hazards.all(it => it.danger is :nose_over_sidewalk(_))
}

test "it doesn't straddle a narrow island" {
  y = 17.0 + F64(each(0..6))
  var layout = two_exit_lot([bus_by_middle("1", 80.0, 20.0, 280.0)])
  layout.exits = [Point(280.0, 20.0)]
  layout.shapes.push(ground.rectangle(:lawn, Point(150.0, y), Point(200.0, y + 1.0)))
  found = review_with_found_path(layout, 0) else panic("none was found")
  expect found.trips[0].hazards == []
}

test "it drives on to another exit if a bus is parked in the nearest" {
  var layout = one_exit_lot([bus_by_rear_axle("1", 50.0, 30.0), bus_by_rear_axle("2", 150.0, 14.0)])
  layout.exits.push(Point(160.0, 30.0))
  expect review_with_found_path(layout, 0)?.standing(0) == :free
}

test "if it has to wait for a bus in the exit, it still goes round the others" {
  layout = one_exit_lot([
    bus_by_rear_axle("1", 50.0, 30.0),
    bus_by_rear_axle("2", 130.0, 30.0),
    bus_by_rear_axle("3", 279.0, 30.0),
  ])
  expect review_with_found_path(layout, 0)?.blockers[0] == [2]
}

test "a bus that's parked close behind doesn't stop it from going round one in front" {
  layout = Plan {
    ..one_exit_lot([
      bus_by_rear_axle("1", 60.5, 30.0), bus_by_rear_axle("2", 20.0, 30.0),
      bus_by_rear_axle("3", 160.0, 30.0),
    ]),
    clearance: each(1.0, 3.0, 5.0),
  }

  expect review_with_found_path(layout, 0)?.standing(0) == :free
}

fn arrivals_with_found_way(take layout: Plan, position: Int) -> Review? {
  layout.buses[position].way_in = try find_way_in(layout, Ground(layout.shapes), position)
  Review.of_arrivals(layout)
}

test "it finds a way into a bay that's across the driveway, even a foot from the curb" {
  found = arrivals_with_found_way(lot_with_entrance([(200.0, each(10.0, 5.0, 55.0))]), 0)
    else panic("none was found")
  expect found.verdict == :order([0]) and found.trips[0].hazards == []
}

test "there's no way in without an entrance, or without room to turn round" {
  var layout = lot_with_entrance([(200.0, 30.0)])
  expect arrivals_with_found_way(Plan { ..layout, entrances: [] }, 0) is none
  layout.shapes = [ground.rectangle(:driveway, Point(0.0, 20.0), Point(340.0, 40.0))]
  expect arrivals_with_found_way(layout, 0) is not none
  layout.buses[0].heading = 180.0.to_radians()
  expect arrivals_with_found_way(layout, 0) is none
}

test "a way in turns round where there's room" {
  var layout = Plan { ..lot_with_entrance([(200.0, 30.0)]), shapes: [lots.pavement()] }
  layout.buses[0].heading = 180.0.to_radians()
  expect arrivals_with_found_way(layout, 0)?.standing(0) == :free
}

test "a way in starts at an entrance that's on the driveway's very edge" {
  layout = Plan { ..lot_with_entrance([(200.0, 30.0)]), entrances: [Point(each(0.0, -10.0), 30.0)] }
  expect arrivals_with_found_way(layout, 0)?.trips[0].hazards == []
}

test "a way in goes round a bay where there's room, and pulls up close behind a bus" {
  layout = lot_with_entrance([(90.0, 30.0), (230.0, 30.0), (270.5, 30.0)])
  expect arrivals_with_found_way(layout, 1)?.held_up_by(1) == []
}

test "a way in uses another entrance if a bus would be parked in the nearest" {
  var layout = lot_with_entrance([(250.0, 30.0), (150.0, 14.0)])
  layout.entrances.push(Point(160.0, 30.0))
  expect arrivals_with_found_way(layout, 0)?.held_up_by(0) == []
}

test "every bus in the crowded loop is found a way in, and together they make an order" {
  set_time_limit(120s)
  var layout = Example.crowded_loop.plan()
  for position in 0..14 {
    layout.buses[position].way_in =
      find_way_in(layout, Ground(layout.shapes), position) else panic("none for {position}")
  }

  expect Review.of_arrivals(layout).verdict is :order(_)
}

// The buses are 1 ft from a straight curb, with a sidewalk all along it.
fn along_curb(xs: [F64]) -> Plan {
  shapes = [
    ground.rectangle(:driveway, Point(0.0, 0.0), Point(420.0, 40.0)),
    ground.rectangle(:sidewalk, Point(0.0, 40.0), Point(420.0, 52.0)),
  ]

  Plan { ..lot_with_entrance(xs.map(x => (x, 35.0))), shapes, entrances: [Point(20.0, 20.0)] }
}

test "buses along a straight curb are found ways in with no warning" {
  set_time_limit(120s)
  expect arrivals_with_found_way(along_curb([200.0]), 0)?.trips[0].hazards == []

  var layout = along_curb([100.0, 150.0, 200.0, 250.0, 300.0])
  for position in 0..5 {
    layout.buses[position].way_in =
      find_way_in(layout, Ground(layout.shapes), position) else panic("none for {position}")
  }

  found = Review.of_arrivals(layout)
  expect found.trips.all(it => it.hazards == []) and found.verdict == :order([4, 3, 2, 1, 0])
}

// A bay that's 0 to 3 ft from the curb, and an entrance that's 0 to 20 ft from the bay's line.
// Another bus may stand behind it, in its lane or the next.
data Curbside { model: bus.Model, gap: u8, x: u8, entrance: (i8, u8), other: (u8, u8)? }

fn Curbside.plan(self) -> Plan {
  var layout = along_curb([80.0 + F64(@x % 64)])
  edit parked = layout.buses[0]
  parked.build = @model.build()
  y = 40.0 - parked.build.width / 2.0 - F64(@gap % 7) / 2.0
  parked.at = on_site(Point(parked.at.x, y))
  layout.entrances = [on_site(Point(20.0 + F64(@entrance.0 / 4), y - 20.0 + F64(@entrance.1 % 21)))]
  if @other is some((x, aside)) {
    behind = bus_by_rear_axle("2", 15.0 + F64(x % 64), 35.0 - F64(aside % 16))
    layout.buses.push(Bus { ..behind, bay: "B" })
  }

  layout
}

test "a way in that's found has a warning only if driving straight would, or would hold up more" (
  site: Curbside,
) {
  set_time_limit(300s)
  var layout = site.plan()
  found = arrivals_with_found_way(layout, 0)
  for feet in -20..=20 {
    layout.buses[0] = lots.coming_from(layout.entrances[0].x + F64(feet), layout.buses[0])
    driven = Review.of_arrivals(layout)
    if driven.trips[0].refusal is none and driven.trips[0].hazards == [] {
      expect found is some(it)
        and (it.trips[0].hazards == [] or it.held_up_by(0).size < driven.held_up_by(0).size)
    }
  }
}

test "it drives straight in whichever way the curb runs, even from an entrance's very rim" {
  along = Point.toward(each(0.0, 90.0, 180.0, 270.0).to_radians()).snapped(1.0)
  (aside, gap) = (each(15.0, 20.0), each(0.0, 1.0))
  (curb, at) = (along.to_right() * (4.0 + gap), along * 200.0)
  var layout = lot_with_entrance([])
  layout.buses.push(lots.heading_for(along * 300.0, at))
  layout.entrances = [on_site(along * 20.0 - along.to_right() * aside)]
  layout.shapes = [
    ground.rectangle(:driveway, curb, curb + along * 420.0 - along.to_right() * 40.0),
    ground.rectangle(:sidewalk, curb, curb + along * 420.0 + along.to_right() * 12.0),
  ]

  expect arrivals_with_found_way(layout, 0)?.trips[0].hazards == []
}

test "it keeps a way in that has a warning, if driving straight would make another bus wait" {
  // Bus 2 is parked in the entrance that's straight behind 1, and a sidewalk crosses the other.
  var layout = lot_with_entrance([(280.0, 30.0), (30.0, 14.0)])
  layout.entrances.push(Point(110.0, 130.0))
  layout.shapes = [
    layout.shapes[0],
    ground.rectangle(:driveway, Point(95.0, 60.0), Point(125.0, 140.0)),
    ground.rectangle(:sidewalk, Point(60.0, 140.0), Point(160.0, 160.0)),
  ]

  expect Review.of_arrivals(layout).trips[0].hazards == []
  found = arrivals_with_found_way(layout, 0) else panic("none was found")
  expect found.trips[0].hazards != [] and found.held_up_by(0) == []
}
