// The parts of a plan that can be pointed at, moved and removed.
import ./geometry { Point }
import ./ground { Ground, Spot, on_site }
import ./plan { Leg, Plan, gate_radius, have_same_departures, have_same_letters }

// Each is known by its position in the plan.
pub type Part =
  | bus(Int)
  | waypoint(bus: Int, index: Int)
  | way_in_point(bus: Int, index: Int)
  | shape(Int)
  | corner(shape: Int, index: Int)
  | exit(Int)
  | entrance(Int)
  | mark

pub fn Part.its_bus(self) -> Int? {
  match self {
    :bus(position) | :waypoint(position, _) | :way_in_point(position, _) => position
    else => none
  }
}

pub fn Part.its_shape(self) -> Int? {
  match self {
    :shape(position) | :corner(position, _) => position
    else => none
  }
}

// What's on top at a point, leaving aside the handles. Where an entrance and an exit overlap, it's
// the one that `leg` uses.
pub fn part_at(layout: Plan, site: Ground, point: Point, leg: Leg) -> Part? {
  if layout.buses.find_last_where(it => it.outline().has(point)) is some(i) { return :bus(i) }
  if layout.mark.distance_to(point) <= 5.0 { return :mark }
  match (gate_at(layout.exits, point), gate_at(layout.entrances, point)) {
    (some(_), some(i)) if leg == :arrival => :entrance(i)
    (some(i), _) => :exit(i)
    (none, some(i)) => :entrance(i)
    (none, none) => :shape((try site.region_at(point)).shape)
  }
}

fn gate_at(gates: [Spot], point: Point) -> Int? {
  gates.find_last_where(it => it.distance_to(point) <= gate_radius)
}

pub fn Part.is_in(self, layout: Plan) -> Bool {
  match self {
    :bus(position) => position < layout.buses.size
    :waypoint(position, index) =>
      layout.buses.get(position) is some(it) and index < it.waypoints.size
    :way_in_point(position, index) =>
      layout.buses.get(position) is some(it) and index < it.way_in.waypoints.size
    :shape(position) => position < layout.shapes.size
    :corner(position, index) => layout.shapes.get(position) is some(it) and index < it.corners.size
    :exit(position) => position < layout.exits.size
    :entrance(position) => position < layout.entrances.size
    :mark => true
  }
}

// A bus's waypoints stay where they are, so that its paths still reach the exit and the entrance.
pub fn Part.move(self, edit layout: Plan, offset: Point) {
  claim have_same_letters(layout, old layout)
  claim if self is :way_in_point(_, _) | :entrance(_) { have_same_departures(layout, old layout) }

  match self {
    :bus(position) => shift(edit layout.buses[position].at, offset)
    :waypoint(position, index) => shift(edit layout.buses[position].waypoints[index], offset)
    :way_in_point(position, index) =>
      shift(edit layout.buses[position].way_in.waypoints[index], offset)
    :shape(position) => for edit corner in layout.shapes[position].corners {
      shift(edit corner.at, offset)
    }
    :corner(position, index) => shift(edit layout.shapes[position].corners[index].at, offset)
    :exit(position) => shift(edit layout.exits[position], offset)
    :entrance(position) => shift(edit layout.entrances[position], offset)
    :mark => shift(edit layout.mark, offset)
  }
}

fn shift(edit spot: Spot, offset: Point) { spot = on_site(spot + offset) }

// A shape keeps at least three corners, and a plan always has its mark.
pub fn Part.can_remove(self, layout: Plan) -> Bool {
  match self {
    :corner(position, _) => layout.shapes[position].corners.size > 3
    :mark => false
    else => true
  }
}

pub fn Part.remove(self, edit layout: Plan) {
  require @can_remove(layout)

  // Each bus that's left is still in the bay that it was in.
  claim every parked in layout.buses {
    any was in (old layout).buses { was.name == parked.name and was.bay == parked.bay }
  }

  claim if self is :way_in_point(_, _) | :entrance(_) { have_same_departures(layout, old layout) }

  match self {
    :bus(position) => _ = layout.buses.remove(position)
    :waypoint(position, index) => _ = layout.buses[position].waypoints.remove(index)
    :way_in_point(position, index) => _ = layout.buses[position].way_in.waypoints.remove(index)
    :shape(position) => _ = layout.shapes.remove(position)
    :corner(position, index) => _ = layout.shapes[position].corners.remove(index)
    :exit(position) => _ = layout.exits.remove(position)
    :entrance(position) => _ = layout.entrances.remove(position)
    :mark => {}
  }
}

pub fn Part.owner(self) -> Part? {
  match self {
    :waypoint(position, _) | :way_in_point(position, _) => :bus(position)
    :corner(position, _) => :shape(position)
    else => none
  }
}
