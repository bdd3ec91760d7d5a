// The handles on the map, and what dragging does to a plan.
import math
import ./approach { distance_to_bay }
import ./easing { eased }
import ./geometry { Point, Segment, length_along }
import ./ground { Corner, Spot, on_site }
import ./parts { Part }
import ./path { nearest_step }
import ./plan { Bus, Leg, Plan, WayIn, have_same_departures, have_same_letters }
import ./way_in { track_in }

// A sketch stops growing at this many feet, since it's fitted again at each move of the pointer.
const longest_sketch = 2500.0

// Dragging a waypoint pulls on the others within this many feet.
const bend_reach = 50.0

// `tow` draws a new path for a bus, and `swivel` turns its bay. `lead_in` draws a way in for a bus,
// or for whichever it ends on. Each of the last three adds a point at that index.
pub type Grip =
  | part(Part)
  | tow(bus: Int)
  | swivel(bus: Int)
  | lead_in(bus: Int?)
  | new_waypoint(bus: Int, index: Int)
  | new_way_in_point(bus: Int, index: Int)
  | new_corner(shape: Int, index: Int)

pub data Handle { grip: Grip, at: Point }

// `pixel` is the size of one on the screen, in feet.
pub fn handles(layout: Plan, leg: Leg, selected: Part?, pixel: F64) -> List<Handle> {
  if selected?.its_bus() is some(position) {
    return match leg {
      :arrival => way_in_handles(layout, position, pixel)
      :departure => way_out_handles(layout.buses[position], position, pixel)
    }
  }

  position = selected?.its_shape() else return []
  corners = layout.shapes[position].corners
  var found = List<Handle>()
  for i, corner in corners {
    found.push(Handle { grip: :part(:corner(position, i)), at: corner.at })
    next = corners[(i + 1) % corners.size].at
    if corner.at.distance_to(next) < 36.0 * pixel { continue }
    found.push(Handle { grip: :new_corner(position, i + 1), at: corner.at.mix(next, 0.5) })
  }

  found
}

// From the middle of a bus to just past its nose.
fn knob_offset(parked: Bus, pixel: F64) -> Point {
  Point.toward(parked.heading) * (parked.build.length / 2.0 + 14.0 * pixel)
}

fn way_out_handles(parked: Bus, position: Int, pixel: F64) -> List<Handle> {
  reach = knob_offset(parked, pixel)

  var found = List<Handle>()
  for i, at in parked.waypoints {
    found.push(Handle { grip: :part(:waypoint(position, i)), at })
  }

  found.push(Handle { grip: :swivel(position), at: parked.middle() - reach })
  found.push(Handle { grip: :tow(position), at: parked.middle() + reach })
  found
}

fn way_in_handles(layout: Plan, position: Int, pixel: F64) -> List<Handle> {
  parked = layout.buses[position]
  var found = List<Handle>()
  for i, at in parked.way_in.waypoints {
    found.push(Handle { grip: :part(:way_in_point(position, i)), at })
  }

  found.push(Handle { grip: :swivel(position), at: parked.middle() - knob_offset(parked, pixel) })

  // A way in often starts in the very middle of an entrance, and the arrow then stands behind it.
  (line, room) = (parked.line_in(), min(22.0 * pixel, 15.0))
  for entrance in layout.entrances {
    is_taken = line.size > 1 and line[0].distance_to(entrance) < 0.8 * room
    at = if is_taken { line[0] + (line[0] - line[1]).unit() * room } else { entrance }
    found.push(Handle { grip: :lead_in(position), at })
  }

  found
}

// A path can be taken hold of anywhere along its track.
pub fn handle_on_track(
  layout: Plan,
  position: Int,
  point: Point,
  leg: Leg = :departure,
) -> Handle? {
  parked = layout.buses[position]
  waypoints = if leg == :arrival { parked.way_in.waypoints } else { parked.waypoints }
  if waypoints.is_empty() { return none }
  track = if leg == :arrival {
    track_in(parked)
  } else {
    path.track(parked.build, parked.pose(), waypoints)
  }

  step = nearest_step(track, point)
  index = waypoints.count(it => nearest_step(track, it) < step)
  grip: Grip = if leg == :arrival {
    :new_way_in_point(position, index)
  } else {
    :new_waypoint(position, index)
  }

  Handle { grip, at: track[step] }
}

// What's selected when this is taken hold of.
pub fn Grip.target(self) -> Part? {
  match self {
    :part(part) => part
    :tow(position) | :swivel(position) => :bus(position)
    :new_waypoint(position, index) => :waypoint(position, index)
    :lead_in(position) => :bus(try position)
    :new_way_in_point(position, index) => :way_in_point(position, index)
    :new_corner(position, index) => :corner(position, index)
  }
}

// `before` is the plan as it was at the press, and `trail` is where the pointer has been since.
// `held` is the part that it's changing now.
pub type Drag {
  pub readonly handle: Handle,
  pub readonly before: Plan,
  pub readonly trail: List<Point>,
  pub readonly held: Part?,
} where trail.size > 0

pub fn Drag.new(handle: Handle, take before: Plan, pointer: Point) -> Drag {
  Drag { handle, before, trail: [pointer], held: handle.grip.target() }
}

// The plan as it would be if the drag ended here.
pub fn Drag.move_to(edit self, pointer: Point) -> Plan {
  claim have_same_letters(result, @before)
  claim if @handle.grip is :lead_in(_)
      | :new_way_in_point(_, _)
      | :part(:way_in_point(_, _) | :entrance(_)) {
    have_same_departures(result, @before)
  }

  if length_along(@trail) < longest_sketch { @trail.push(on_site(pointer)) }
  var layout = copy @before
  match @handle.grip {
    :tow(position) => tow(edit layout.buses[position], @trail)
    :swivel(position) => swivel(edit layout.buses[position], pointer)
    :lead_in(chosen) => {
      owner = if chosen is none { bay_at(layout, pointer) } else { chosen }
      if owner is some(position) {
        lead_in(edit layout, position, [@handle.at.snapped(0.5)] + @trail[1..])
      }

      @held = owner.map(it => Part.bus(it))
    }
    else => {
      add_point(edit layout, @handle)
      offset = (pointer - @trail[0]).snapped(0.5)
      match @handle.grip.target() {
        some(:waypoint(position, index)) => {
          last = layout.buses[position].waypoints.size - 1
          bend(edit layout.buses[position].waypoints, index, offset, [last])
        }
        some(:way_in_point(position, index)) =>
          @held = bend_way_in(edit layout, position, index, offset)
        some(other) => other.move(edit layout, offset)
        none => {}
      }
    }
  }

  layout
}

fn add_point(edit layout: Plan, handle: Handle) {
  at = on_site(handle.at)
  match handle.grip {
    :new_waypoint(position, index) | :new_way_in_point(position, index) => {
      edit parked = layout.buses[position]
      edit waypoints = if handle.grip is :new_waypoint(_, _) {
        parked.waypoints
      } else {
        parked.way_in.waypoints
      }

      waypoints.insert(index, at)
    }
    :new_corner(position, index) =>
      layout.shapes[position].corners.insert(index, Corner { at, radius: 0.0 })
    else => {}
  }
}

// Nearby waypoints follow part of the way, or a small move would put a kink in the path. One of the
// path's `ends` only moves if it's the one that's held.
fn bend(edit waypoints: List<Spot>, index: Int, offset: Point, ends: [Int]) {
  held = copy waypoints[index]
  for i in 0..waypoints.size {
    if i != index and ends.has(i) { continue }
    distance = min(waypoints[i].distance_to(held) / bend_reach, 1.0)
    share = (1.0 + (distance * math.pi).cos()) / 2.0
    waypoints[i] = on_site(waypoints[i] + offset * share)
  }
}

// A way in that stopped short goes on into the bay once its end is dragged there. Returns the part
// that's then held.
fn bend_way_in(edit layout: Plan, position: Int, index: Int, offset: Point) -> Part {
  parked = copy layout.buses[position]
  last = parked.line_in().size - 1
  var way = copy parked.way_in
  bend(edit way.waypoints, index, offset, [0, last])
  held = copy way.waypoints[index]
  if index == last and index > 0 and distance_to_bay(parked, held) is not none {
    way.waypoints.pop()
    way.ends_in_bay = true
  }

  set_way_in(edit layout, position, way, min(index, way.waypoints.size - 1))
  if layout.buses[position].way_in.waypoints.find(held) is some(now) {
    :way_in_point(position, now)
  } else {
    :bus(position)
  }
}

fn bay_at(layout: Plan, point: Point) -> Int? {
  near = List
    .filled_by(layout.buses.size, i => Int(i))
    .filter_map(i => (try distance_to_bay(layout.buses[i], point), i))
  near.min_by(it => it.0)?.1
}

// Until the sketch is long enough to drive, the old way in is kept.
fn lead_in(edit layout: Plan, position: Int, sketch: [Point]) {
  way = approach.fit(layout.buses[position], sketch)
  if way.ends_in_bay or way.waypoints.size > 1 { set_way_in(edit layout, position, way, none) }
}

// Its end is eased, after any waypoint that's `held`.
fn set_way_in(edit layout: Plan, position: Int, way: WayIn, held: Int?) {
  layout.buses[position].way_in = way
  layout.buses[position].way_in = eased(layout, position, held: held)
}

// The sketch begins where the pointer leaves the bus. Until it does, the old path is kept.
fn tow(edit parked: Bus, trail: [Point]) {
  body = parked.outline()
  start = trail.find_where(it => not body.has(it)) else return
  waypoints = path.fit(parked.build, parked.pose(), trail[start..])
  if not waypoints.is_empty() { parked.waypoints = waypoints.map(on_site) }
}

// The tail turns toward the pointer, in steps of five degrees.
fn swivel(edit parked: Bus, pointer: Point) {
  step = math.pi / 36.0
  parked.park(parked.middle(), ((parked.middle() - pointer).angle() / step).round() * step)
}
