import ./distance { proved_reach }
import ./ground { on_site, rectangle }
import ./lots { Percent, build_from, bus_by_middle, pavement }
import ./trip { Refusal }

const open_field = Ground([pavement()])

test "any bus may drive straight ahead to an exit, wherever it's parked" (
  picks: [Percent; 5],
  x: i8,
  y: i8,
  degrees: u16,
  feet: u8,
) {
  var parked = Bus("1", build_from(picks), Point(F64(x), F64(y)) * 9.0, F64(degrees).to_radians())
  exit = on_site(parked.pose().ahead(parked.build.wheelbase + 1.0 + F64(feet)))
  parked.waypoints = [exit]
  expect way_out_of(parked, open_field, [exit], 1.0).refusal is none
}

test "a path has to end within 20 ft of an exit, and passing one isn't enough" {
  parked = bus_by_middle("1", 80.0, 30.0, 280.0)
  exits = [Point(292.0, 46.0), Point(292.0, 46.1), Point(200.0, 30.0)].map(on_site)
  expect exits.map(it => way_out_of(parked, open_field, [it], 1.0).refusal)
    == [none, :misses_exit, :misses_exit]
  expect way_out_of(parked, open_field, exits.reversed(), 1.0).refusal is none
  expect way_out_of(parked, open_field, [], 1.0).refusal == :misses_exit
}

fn refusal_beside(low: Point, high: Point) -> Refusal? {
  site = Ground([
    rectangle(:building, low, high),
    rectangle(:driveway, Point(0.0, 0.0), Point(300.0, 60.0)),
  ])
  way_out_of(bus_by_middle("1", 80.0, 30.0, 280.0), site, [Point(280.0, 30.0)], 1.0).refusal
}

// The body covers x from 60 to 284, and y from 26 to 34. The clearance is 1 ft.
test refusal_beside {
  Point(50.0, 20.0), Point(59.0, 40.0)    => none
  Point(50.0, 20.0), Point(59.9, 40.0)    => :near_building
  Point(50.0, 20.0), Point(60.1, 40.0)    => :hits_building
  Point(285.0, 20.0), Point(290.0, 40.0)  => none
  Point(284.1, 20.0), Point(290.0, 40.0)  => :near_building
  Point(283.9, 20.0), Point(290.0, 40.0)  => :hits_building
  Point(150.0, 35.0), Point(160.0, 40.0)  => none
  Point(150.0, 34.99), Point(160.0, 40.0) => :near_building
  Point(150.0, 34.1), Point(160.0, 40.0)  => :near_building
  Point(150.0, 34.0), Point(160.0, 40.0)  => :hits_building
  Point(150.1, 30.0), Point(150.2, 30.1)  => :hits_building
  Point(0.0, 0.0), Point(300.0, 60.0)     => :hits_building
}

test "a path that's too tight is driven, and swept, up to the place that's named" {
  var parked = bus_by_middle("1", 80.0, 30.0, 280.0)
  parked.waypoints = [Point(186.0, 30.0), Point(96.0, 30.0)]
  found = way_out_of(parked, open_field, [Point(96.0, 30.0)], 1.0)
  expect found.refusal is some(:too_tight(at)) and at.distance_to(Point(184.5, 30.0)) < 1e-6
  expect found.route.poses.size == 61 and found.sweep.patches.size == 61
}

// The claims about distance take this for granted, since the prover can't bound a sine.
test "a sweep from one corner of the site to another stays well inside the proofs' reach" {
  corners =
    [(1.0, 1.0), (-1.0, -1.0), (1.0, -1.0), (-1.0, 1.0)].map(((x, y)) => on_site(Point(x, y) * 1e6))
  var parked = Bus("1", build_from([0, 0, 100, 100, 0]), corners[0], (-135.0).to_radians())
  parked.waypoints = corners[1..]
  found = way_out_of(parked, open_field, corners, 1.0)

  // It curves off the site, where nothing can be paved, but is swept to its end.
  expect found.refusal is some(:leaves_driveway(_)) and found.sweep.patches.size == found.track.size
  expect found.sweep.patches.all(
    it => it.corners.all(corner => corner.length() < proved_reach / 2.0)
  )
}

// The front axle goes east along y = 30, from x = 96 to the exit at 280. There's driveway from x =
// 0 to `paved_to`, with a lawn over it from `from` to `to`.
fn first_off(paved_to: F64, from: F64, to: F64) -> F64? {
  site = Ground([
    rectangle(:driveway, Point(0.0, 0.0), Point(paved_to, 60.0)),
    rectangle(:lawn, Point(from, 0.0), Point(to, 60.0)),
  ])
  exits = [Point(280.0, 30.0), Point(180.0, 42.0)].map(on_site)
  refusal = try way_out_of(bus_by_middle("1", 80.0, 30.0, 280.0), site, exits, 1.0).refusal
  :leaves_driveway(at) = refusal else panic("it's refused for another reason")
  at.x.round_to(3)
}

// The second exit's circle covers the path from x = 164 to 196.
test "a path is marked at the first place that's off the driveway and outside every exit" {
  expect first_off(300.0, 120.1, 120.15) == 120.1
  expect first_off(200.0, 120.0, 130.0) == 120.0
  expect first_off(300.0, 90.0, 100.0) == 96.0 and first_off(300.0, 70.0, 96.0) is none
  expect first_off(300.0, 164.0, 196.0) is none
  expect first_off(300.0, 163.9, 196.0) == 163.9 and first_off(300.0, 164.0, 196.1) == 196.0
  expect first_off(260.0, 0.0, 1.0) is none and first_off(259.9, 0.0, 1.0) == 259.9
}

test "a white line that runs right along a curb is on the driveway, on either side of it" {
  site = Ground([rectangle(:driveway, Point(0.0, 0.0), Point(300.0, 60.0))])
  for (y, is_on) in [(0.0, true), (60.0, true), (-0.01, false), (60.01, false)] {
    found = way_out_of(bus_by_middle("1", 80.0, y, 280.0), site, [on_site(Point(280.0, y))], 1.0)
    expect (found.refusal is none) == is_on
  }
}

test "a path that's off the driveway keeps any other reason that it's refused for" {
  var parked = bus_by_middle("1", 80.0, 30.0, 280.0)
  wall = Ground([rectangle(:building, Point(150.0, 0.0), Point(160.0, 60.0))])
  expect way_out_of(parked, wall, [Point(280.0, 30.0)], 1.0).refusal == :hits_building
  expect way_out_of(parked, Ground([]), [], 1.0).refusal == :misses_exit
  parked.waypoints = [Point(186.0, 30.0), Point(96.0, 30.0)]
  expect way_out_of(parked, Ground([]), [Point(96.0, 30.0)], 1.0).refusal is some(:too_tight(_))
  parked.waypoints = []
  expect way_out_of(parked, Ground([]), [], 1.0).refusal == :no_path
}

test "a wheel that's right on a curb is on the driveway, and one that's an inch over isn't" {
  (from, to) = each((100.0, 280.0), (240.0, 60.0))
  (y, is_off) = each((56.0, false), (4.0, false), (56.1, true), (3.9, true))
  (at, exit, far) = each(
    (Point(from, y), Point(to, y), Point(340.0, 60.0)),
    (Point(y, from), Point(y, to), Point(60.0, 340.0)),
  )

  site = Ground([rectangle(:driveway, Point(0.0, 0.0), far)])
  trip = way_out_of(lots.heading_for(exit, at), site, [on_site(exit)], 1.0)
  expect trip.refusal is none
  expect trip.hazards.map(it => it.danger)
    == if is_off { [:rear_wheel_off, :front_wheel_off] } else { [] }
}
