// The handles on the map, and what dragging does to a plan.
import math
import ./geometry { Point, Segment, length_along }
import ./ground { Corner, on_site }
import ./parts { Part }
import ./path
import ./plan { Bus, Leg, Plan, have_same_letters }

// A sketch stops growing at this many feet, since it's fitted again at each move of the pointer.
const longest_sketch = 2500.0

// Dragging a waypoint pulls on the others within this many feet.
const bend_reach = 50.0

// `tow` draws a new path for a bus, and `swivel` turns its bay. `new_waypoint` and `new_corner` add
// a point at that index.
pub type Grip =
  | part(Part)
  | tow(bus: Int)
  | swivel(bus: Int)
  | new_waypoint(bus: Int, index: Int)
  | new_corner(shape: Int, index: Int)

pub data Handle { grip: Grip, at: Point }

// `pixel` is the size of one on the screen, in feet.
pub fn handles(layout: Plan, leg: Leg, selected: Part?, pixel: F64) -> List<Handle> {
  if selected?.its_bus() is some(position) {
    return bus_handles(layout.buses[position], leg, position, pixel)
  }

  position = selected?.its_shape() else return []
  corners = layout.shapes[position].corners
  var found = List<Handle>()
  for i, corner in corners {
    found.push(Handle { grip: :part(:corner(position, i)), at: corner.at })
    next = corners[(i + 1) % corners.size].at
    if corner.at.distance_to(next) < 36.0 * pixel { continue }
    found.push(Handle { grip: :new_corner(position, i + 1), at: corner.at.mix(next, 0.5) })
  }

  found
}

fn bus_handles(parked: Bus, leg: Leg, position: Int, pixel: F64) -> List<Handle> {
  reach = Point.toward(parked.heading) * (parked.build.length / 2.0 + 14.0 * pixel)
  if leg == :arrival {
    return [Handle { grip: :swivel(position), at: parked.middle() - reach }]
  }

  var found = List<Handle>()
  for i, at in parked.waypoints {
    found.push(Handle { grip: :part(:waypoint(position, i)), at })
  }

  found.push(Handle { grip: :swivel(position), at: parked.middle() - reach })
  found.push(Handle { grip: :tow(position), at: parked.middle() + reach })
  found
}

// A path can be taken hold of anywhere along its track.
pub fn handle_on_track(layout: Plan, position: Int, point: Point) -> Handle? {
  parked = layout.buses[position]
  if parked.waypoints.is_empty() { return none }
  track = path.track(parked.build, parked.pose(), parked.waypoints)
  step = nearest_step(track, point)
  index = parked.waypoints.count(it => nearest_step(track, it) < step)
  Handle { grip: :new_waypoint(position, index), at: track[step] }
}

fn nearest_step(track: [Point], point: Point) -> Int {
  var best = 0
  for i, it in track {
    if it.distance_to(point) < track[best].distance_to(point) { best = i }
  }

  best
}

// What's selected while this is held.
pub fn Grip.target(self) -> Part {
  match self {
    :part(part) => part
    :tow(position) | :swivel(position) => :bus(position)
    :new_waypoint(position, index) => :waypoint(position, index)
    :new_corner(position, index) => :corner(position, index)
  }
}

// `before` is the plan as it was at the press, and `trail` is where the pointer has been since.
pub type Drag { pub readonly handle: Handle, pub readonly before: Plan, trail: List<Point> }
  where trail.size > 0

pub fn Drag.new(handle: Handle, take before: Plan, pointer: Point) -> Drag {
  Drag { handle, before, trail: [pointer] }
}

// The plan as it would be if the drag ended here.
pub fn Drag.move_to(edit self, pointer: Point) -> Plan {
  claim have_same_letters(result, @before)

  if length_along(@trail) < longest_sketch { @trail.push(on_site(pointer)) }
  var layout = copy @before
  match @handle.grip {
    :tow(position) => tow(edit layout.buses[position], @trail)
    :swivel(position) => swivel(edit layout.buses[position], pointer)
    else => {
      add_point(edit layout, @handle)
      offset = (pointer - @trail[0]).snapped(0.5)
      match @handle.grip.target() {
        :waypoint(position, index) => bend(edit layout.buses[position], index, offset)
        other => other.move(edit layout, offset)
      }
    }
  }

  layout
}

fn add_point(edit layout: Plan, handle: Handle) {
  at = on_site(handle.at)
  match handle.grip {
    :new_waypoint(position, index) => layout.buses[position].waypoints.insert(index, at)
    :new_corner(position, index) =>
      layout.shapes[position].corners.insert(index, Corner { at, radius: 0.0 })
    else => {}
  }
}

// Nearby waypoints follow part of the way, or a small move would put a kink in the path. The path's
// end only moves if it's the one that's held.
fn bend(edit parked: Bus, index: Int, offset: Point) {
  (held, last) = (copy parked.waypoints[index], parked.waypoints.size - 1)
  for i in 0..max(last, index + 1) {
    distance = min(parked.waypoints[i].distance_to(held) / bend_reach, 1.0)
    share = (1.0 + (distance * math.pi).cos()) / 2.0
    parked.waypoints[i] = on_site(parked.waypoints[i] + offset * share)
  }
}

// The sketch begins where the pointer leaves the bus. Until it does, the old path is kept.
fn tow(edit parked: Bus, trail: [Point]) {
  body = parked.outline()
  start = trail.find_where(it => not body.has(it)) else return
  waypoints = path.fit(parked.build, parked.pose(), trail[start..])
  if not waypoints.is_empty() { parked.waypoints = waypoints.map(on_site) }
}

// The tail turns toward the pointer, in steps of five degrees.
fn swivel(edit parked: Bus, pointer: Point) {
  step = math.pi / 36.0
  parked.park(parked.middle(), ((parked.middle() - pointer).angle() / step).round() * step)
}
