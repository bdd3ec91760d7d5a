import ./distance { proved_reach }
import ./ground { on_site, rectangle }
import ./lots { Percent, build_from, straight }

const open_field = Ground([])

test "any bus may drive straight ahead to an exit, wherever it's parked" (
  picks: [Percent; 5],
  x: i8,
  y: i8,
  degrees: u16,
  feet: u8,
) {
  var parked = Bus("1", build_from(picks), Point(F64(x), F64(y)) * 9.0, F64(degrees).to_radians())
  exit = on_site(parked.pose().ahead(parked.build.wheelbase + 1.0 + F64(feet)))
  parked.waypoints = [exit]
  expect trip_of(parked, open_field, [exit]).refusal is none
}

test "a path has to end within 20 ft of an exit, and passing one isn't enough" {
  parked = straight("1", 80.0, 30.0, 280.0)
  exits = [Point(292.0, 46.0), Point(292.0, 46.1), Point(200.0, 30.0)].map(on_site)
  expect exits.map(it => trip_of(parked, open_field, [it]).refusal)
    == [none, :misses_exit, :misses_exit]
  expect trip_of(parked, open_field, exits.reversed()).refusal is none
  expect trip_of(parked, open_field, []).refusal == :misses_exit
}

fn refusal_beside(low: Point, high: Point) -> Refusal? {
  site = Ground([
    rectangle(:building, low, high),
    rectangle(:driveway, Point(0.0, 0.0), Point(300.0, 60.0)),
  ])
  trip_of(straight("1", 80.0, 30.0, 280.0), site, [Point(280.0, 30.0)]).refusal
}

// The body covers x from 60 to 284, and y from 26 to 34.
test refusal_beside {
  Point(50.0, 20.0), Point(59.9, 40.0)   => none
  Point(50.0, 20.0), Point(60.1, 40.0)   => :hits_building
  Point(284.1, 20.0), Point(290.0, 40.0) => none
  Point(283.9, 20.0), Point(290.0, 40.0) => :hits_building
  Point(150.0, 34.1), Point(160.0, 40.0) => none
  Point(150.0, 34.0), Point(160.0, 40.0) => :hits_building
  Point(150.1, 30.0), Point(150.2, 30.1) => :hits_building
  Point(0.0, 0.0), Point(300.0, 60.0)    => :hits_building
}

test "a path that's too tight is driven, and swept, up to the place that's named" {
  var parked = straight("1", 80.0, 30.0, 280.0)
  parked.waypoints = [Point(186.0, 30.0), Point(96.0, 30.0)]
  found = trip_of(parked, open_field, [Point(96.0, 30.0)])
  expect found.refusal is some(:too_tight(at)) and at.distance_to(Point(184.5, 30.0)) < 1e-6
  expect found.route.poses.size == 61 and found.sweep.patches.size == 61
}

// The claims about distance take this for granted, since the prover can't bound a sine.
test "a sweep from one corner of the site to another stays well inside the proofs' reach" {
  corners =
    [(1.0, 1.0), (-1.0, -1.0), (1.0, -1.0), (-1.0, 1.0)].map(((x, y)) => on_site(Point(x, y) * 1e6))
  var parked = Bus("1", build_from([0, 0, 100, 100, 0]), corners[0], (-135.0).to_radians())
  parked.waypoints = corners[1..]
  found = trip_of(parked, open_field, corners)
  expect found.refusal is none
  expect found.sweep.patches.all(
    it => it.corners.all(corner => corner.length() < proved_reach / 2.0)
  )
}
