// All that the supervisor has drawn and entered. It's what is saved, and the rest is worked out.
import json { Json }
import unicode
import ./bus { Build, Pose }
import ./geometry { Bounds, Outline, Point, shortest_turn }
import ./ground { Shape, Spot, on_site }
import ./letters { Letter, nth_letter }

// A gate is an exit or an entrance. A way out has to bring the front axle within this many feet of
// an exit, and a way in has to start as near to an entrance.
pub const gate_radius = 20.0

// The two halves of a bus's visit.
pub table Leg | label: Str {
  arrival     | "Arrival"
  departure   | "Departure"
}

pub type Name = Text where not it.is_blank() and it.char_count() <= 6, "must be 1 to 6 characters"
pub type Heading = F64 where it.abs() <= 7.0, "must be an angle in radians"
pub type Clearance = F64 where 0.1 <= it <= 5.0, "must be from 0.1 to 5 ft"

// Where the front axle goes, from its start at the first waypoint. A line that `ends_in_bay` goes
// on from the last to the bay's front axle, so that end moves with the bay, as a departure path's
// does.
pub data WayIn { waypoints: List<Spot> = [], ends_in_bay: Bool = false }

// A bus in its bay. `at` is the middle of its rear axle, and `waypoints` are its departure path.
// One that `leaves_first` has a long route, and has been ticked.
pub data Bus {
  name: Name,
  bay: Letter,
  build: Build,
  at: Spot,
  heading: Heading,
  waypoints: List<Spot> = [],
  way_in: WayIn = WayIn {},
  leaves_first: Bool = false,
}

pub fn Bus.new(
  take name: Name,
  build: Build,
  middle: Point,
  heading: F64,
  take bay: Letter = "A",
) -> Bus {
  var placed = Bus { name, bay, build, at: Point(0.0, 0.0), heading: 0.0 }
  placed.park(middle, heading)
  placed
}

pub fn Bus.pose(self) -> Pose {
  claim identical(result.at, @at) and identical(result.heading, @heading)

  Pose { at: @at, heading: @heading }
}

pub fn Bus.outline(self) -> Outline {
  claim identical(result.corners, bus.corners_of(@build, @pose(), 0.0))

  Outline(@build.body(@pose()))
}

pub fn Bus.middle(self) -> Point { @build.middle(@pose()) }

// The points that its way in joins. With no way in, there's just the parked bus's front axle.
pub fn Bus.line_in(self) -> List<Point> {
  claim result.size > 0

  var line = List<Point>()
  line.extend(@way_in.waypoints)
  if @way_in.ends_in_bay or line.is_empty() { line.push(@build.front_axle(@pose())) }
  line
}

pub fn Bus.park(edit self, middle: Point, heading: F64) {
  @at = on_site(middle - Point.toward(heading) * (@build.length / 2.0 - @build.tail()))
  @heading = shortest_turn(heading)
}

pub type Fleet = List<Bus>
  where letters.repeated(it.map(parked => parked.bay)) is none, "gives two bays one letter"

pub fn lettered_in_order(buses: [Bus]) -> Fleet {
  claim result.size == buses.size
  claim every i, parked in result { identical(parked, Bus { ..buses[i], bay: nth_letter(i) }) }

  List.filled_by(buses.size, i => Bus { ..buses[i], bay: nth_letter(i) })
}

// `clearance` is how near a moving bus may come to a parked one, or to a building. `mark` is the
// point on the ground that the bay markings are measured from.
pub data Plan {
  title: Text,
  clearance: Clearance,
  mark: Spot,
  shapes: List<Shape>,
  exits: List<Spot>,
  entrances: List<Spot> = [],
  buses: Fleet,
}

pub Plan is Json {
  is_saved = true
  version = 2

  fn upgrade(take old: PlanV1) -> Plan {
    Plan {
      title: old.title,
      clearance: old.clearance,
      mark: old.mark,
      shapes: old.shapes,
      exits: old.exits,
      buses: lettered_in_order(old.buses.map(it => Bus {
        name: it.name,
        bay: "A",
        build: it.build,
        at: it.at,
        heading: it.heading,
        waypoints: it.waypoints,
      })),
    }
  }
}

// A plan as it was saved before bays had letters of their own. They were lettered in order.
data PlanV1 {
  title: Text,
  clearance: Clearance,
  mark: Spot,
  shapes: List<Shape>,
  exits: List<Spot>,
  buses: List<BusV1>,
}

data BusV1 { name: Name, build: Build, at: Spot, heading: Heading, waypoints: List<Spot> = [] }

pub PlanV1 is Json

pub fn Plan.empty() -> Plan {
  Plan {
    title: "New plan",
    clearance: 1.0,
    mark: Point(0.0, 0.0),
    shapes: [],
    exits: [],
    buses: [],
  }
}

pub fn Plan.bus_named(self, name: Str) -> Int? {
  @buses.find_where(it => unicode.name_key(it.name) == unicode.name_key(name))
}

pub fn Plan.unused_name(self) -> Name {
  var number = 1
  while @bus_named("{number}") is not none { number += 1 }
  "{number}"
}

pub fn Plan.unused_letter(self) -> Letter { letters.first_unused(@buses.map(it => it.bay)) }

// The entrances, or the exits.
pub fn Plan.gates(self, leg: Leg) -> [Spot] {
  if leg == :arrival { @entrances } else { @exits }
}

// AA comes after Z.
pub spec fn is_earlier_bay(one: Bus, other: Bus) -> Bool {
  one.bay.size < other.bay.size or (one.bay.size == other.bay.size and one.bay[..] < other.bay[..])
}

// The buses' positions, from bay A on.
pub fn Plan.by_bay(self) -> List<Int> {
  claim every position in result { 0 <= position < @buses.size }
  claim every position in 0..@buses.size { result.has(position) }
  claim every later in 0..result.size {
    every sooner in 0..later {
      not is_earlier_bay(@buses[result[later]], @buses[result[sooner]])
    }
  }

  positions = List.filled_by(@buses.size, i => Int(i))
  positions.sorted_by(i => (@buses[i].bay.size, @buses[i].bay[..]))
}

pub spec fn have_same_letters(one: Plan, other: Plan) -> Bool {
  one.buses.size == other.buses.size
    and (every i, parked in one.buses { parked.bay == other.buses[i].bay })
}

// They differ only in their entrances and ways in.
pub spec fn have_same_departures(one: Plan, other: Plan) -> Bool {
  identical(one.shapes, other.shapes)
    and identical(one.exits, other.exits)
    and identical(one.clearance, other.clearance)
    and one.buses.size == other.buses.size
    and (every i, parked in one.buses {
      identical(parked, Bus { ..other.buses[i], way_in: parked.way_in })
    })
}

pub fn Plan.bounds(self) -> Bounds {
  var points: List<Point> = [@mark]
  for shape in @shapes { points.extend(shape.outline().corners) }
  for gate in @exits + @entrances { points.extend([gate - gate_radius, gate + gate_radius]) }
  for parked in @buses { points.extend(parked.outline().corners) }
  Bounds.around(points)
}
