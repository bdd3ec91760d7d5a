import ./ground { Shape, on_site, rectangle }
import ./hazards { Danger }
import ./lots { Percent, build_from, bus_by_rear_axle, coming_from, lot_with_entrance, pavement }
import ./plan { WayIn }

// The bay's front axle is at (223, 30), and its body goes from x = 187 to 227.
const lone = coming_from(20.0, bus_by_rear_axle("1", 200.0, 30.0))

fn judged(parked: Bus, shapes: [Shape] = [], clearance: F64 = 1.0) -> Trip {
  layout = lot_with_entrance([])
  way_in_of(parked, Ground(layout.shapes + shapes), layout.entrances, clearance)
}

fn along(points: [(F64, F64)], ends_in_bay: Bool = true, parked: Bus = lone) -> Bus {
  waypoints = points.map(((x, y)) => on_site(Point(x, y)))
  Bus { ..parked, way_in: WayIn { waypoints, ends_in_bay } }
}

fn dangers(trip: Trip) -> List<Danger> { trip.hazards.map(it => it.danger) }

const crossing = rectangle(:sidewalk, Point(120.0, 0.0), Point(140.0, 60.0))
const wall = rectangle(:building, Point(100.0, 34.5), Point(160.0, 60.0))

test "a way in has to start within 20 ft of an entrance, and passing one isn't enough" {
  expect [40.0, 40.5, 0.0, -0.5].map(x => judged(coming_from(x, lone)).refusal)
    == [none, :misses_entrance, none, :misses_entrance]
  expect judged(along([])).refusal == :no_path
}

test "a way in across a sidewalk is marked where it leaves the driveway" {
  expect judged(lone, shapes: [crossing]).refusal is some(:leaves_driveway(at))
    and at.distance_to(Point(120.0, 30.0)) < 1e-6
}

test "a way in may be off the driveway near an entrance, but not near an exit" {
  expect judged(lone, shapes: [rectangle(:lawn, Point(0.0, 0.0), Point(40.0, 60.0))]).refusal
    is none
  far = coming_from(20.0, bus_by_rear_axle("1", 270.0, 30.0))
  expect judged(far, shapes: [rectangle(:lawn, Point(275.0, 0.0), Point(280.0, 60.0))]).refusal
    is some(:leaves_driveway(_))
}

test "a way in keeps the clearance from a building, even where the bus starts" {
  expect [1.0, 0.5, 0.25].map(it => judged(lone, shapes: [wall], clearance: it).refusal)
    == [:near_building, none, none]
  shed = rectangle(:building, Point(-30.0, 20.0), Point(-15.0, 40.0))
  expect judged(lone, shapes: [shed]).refusal == :hits_building
}

test "every corner has to stop within 6 in of its own" {
  expect [222.4, 222.5, 223.5, 223.6].map(
    x => judged(along([(20.0, 30.0), (x, 30.0)], ends_in_bay: false)).refusal
  ) == [:misses_bay, none, none, :misses_bay]

  // The front axle is just right. A rear corner is 36.2 ft from it, so 2.8 in 203 is the limit.
  expect [32.7, 32.9].map(y => judged(along([(20.0, y)])).refusal) == [none, :misses_bay]

  // It covers just the bay's ground, but faces the wrong way.
  westward = Bus("1", lone.build, lone.middle(), 180.0.to_radians())
  expect judged(along([(20.0, 30.0), (223.0, 30.0)], ends_in_bay: false, parked: westward)).refusal
    == :misses_bay
}

test "a way in is refused for the first reason that applies" {
  shed = rectangle(:building, Point(60.0, 20.0), Point(70.0, 28.0))
  short = [(45.0, 30.0), (200.0, 30.0)]
  expect judged(along(short + [(100.0, 30.0)], ends_in_bay: false), shapes: [
    shed,
    crossing,
    wall,
  ]).refusal is some(:too_tight(_))
  late = along(short, ends_in_bay: false)
  expect judged(late, shapes: [shed, crossing, wall]).refusal == :hits_building
  expect judged(late, shapes: [crossing, wall]).refusal == :misses_entrance
  early = along([(20.0, 30.0), (200.0, 30.0)], ends_in_bay: false)
  expect judged(early, shapes: [crossing, wall]).refusal is some(:leaves_driveway(_))
  expect judged(early, shapes: [wall]).refusal == :near_building
  expect judged(early).refusal == :misses_bay
}

test "any bus may drive straight into its bay, whichever way that faces" (
  picks: [Percent; 5],
  degrees: u16,
  feet: u8,
) {
  var parked = Bus("1", build_from(picks), Point(0.0, 0.0), F64(degrees).to_radians())
  start = on_site(parked.pose().ahead(parked.build.wheelbase - 1.0 - F64(feet)))
  parked.way_in = WayIn { waypoints: [start], ends_in_bay: true }
  expect way_in_of(parked, Ground([pavement()]), [start], 1.0).refusal is none
}

test "wheels that haven't reached the driveway yet get no warning, at any angle" {
  expect dangers(judged(along([(each(20.0, 0.0, 0.7), each(30.0, 25.0, 15.0))]))) == []
}

test "a wheel that has reached the driveway is warned of like any other" {
  expect dangers(judged(lone, shapes: [rectangle(:lawn, Point(100.0, 33.0), Point(110.0, 60.0))]))
    == [:rear_wheel_off, :front_wheel_off]
  expect dangers(judged(lone, shapes: [rectangle(:lawn, Point(100.0, 31.0), Point(110.0, 33.0))]))
    == [:curb_between_wheels]

  // The rear wheels reach the driveway at x = 0, and then cross this behind the front ones.
  expect dangers(judged(lone, shapes: [rectangle(:lawn, Point(5.0, 0.0), Point(10.0, 60.0))]))
    == [:rear_wheel_off]
}

test "a bus that straddles a curb all the way in is warned of that" {
  expect dangers(judged(lone, shapes: [rectangle(:lawn, Point(0.0, 32.0), Point(340.0, 60.0))]))
    == [:curb_between_wheels]
}
