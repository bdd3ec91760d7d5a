// The parts of a plan that can be pointed at.
import ./geometry { Point }
import ./ground { Ground }
import ./plan { Plan, exit_radius }

// Each is known by its position in the plan.
pub type Part =
  | bus(Int)
  | waypoint(bus: Int, index: Int)
  | shape(Int)
  | corner(shape: Int, index: Int)
  | exit(Int)
  | mark

pub fn Part.its_bus(self) -> Int? {
  match self {
    :bus(position) | :waypoint(position, _) => position
    else => none
  }
}

pub fn Part.its_shape(self) -> Int? {
  match self {
    :shape(position) | :corner(position, _) => position
    else => none
  }
}

// What's on top at a point, leaving aside the handles.
pub fn part_at(layout: Plan, site: Ground, point: Point) -> Part? {
  if layout.buses.find_last_where(it => it.outline().has(point)) is some(i) { return :bus(i) }
  if layout.mark.distance_to(point) <= 5.0 { return :mark }
  if layout.exits.find_last_where(it => it.distance_to(point) <= exit_radius) is some(i) {
    return :exit(i)
  }

  :shape((try site.region_at(point)).shape)
}
