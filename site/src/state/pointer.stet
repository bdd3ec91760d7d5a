// What the mouse and fingers do on the map.
import extra/gestures
import widgets/toasts
import ../rules/drags { Drag, Handle }
import ../rules/geometry { Point }
import ../rules/parts { Part }
import ../rules/placing
import ../rules/plan { Leg, Plan, gate_radius }
import ./camera
import ./document
import ./rehearsal
import ./selection
import ./tools

var pointers = gestures.Pointers.new()

// A press that hasn't moved yet may still turn out to be a click.
type Gesture = idle | panning | pressing(Drag) | dragging(Drag) | boxing(from: Point)

var gesture = Gesture.idle

pub live handles = drags.handles(document.layout, document.leg, selection.part, camera.pixel)

// A way in that isn't any bus's yet, since it hasn't reached a bay.
pub live sketch: List<Point> = if @gesture is :dragging(drag)
    and drag.held is none
    and document.has_draft {
  drag.trail
} else {
  []
}

pub fn press(event: PointerEvent) {
  if event.button == 2 { return }
  @pointers.press(event)

  // A second finger turns whatever the first was doing into a pinch.
  document.drop_draft()
  @gesture = :panning
  if @pointers.count() > 1 or event.button != 0 or rehearsal.times is not none { return }

  point = camera.point_at(event.x, event.y)
  reach = camera.pixel * if event.touch { 18.0 } else { 10.0 }
  if handle_for_tool(point, reach) is some(handle) {
    @gesture = :pressing(Drag(handle, document.layout, point))
  } else if tools.tool.surface is not none and tools.corners.is_empty() {
    @gesture = :boxing(point)
  }
}

pub fn move(event: PointerEvent) {
  point = camera.point_at(event.x, event.y)
  tools.hover(point)
  motion = @pointers.move(event) else return
  match copy @gesture {
    :idle => {}
    :panning => camera.follow(motion)
    :boxing(from) => continue_box(from, point)
    :pressing(drag) => if drag.before == document.layout { continue_drag(drag, point) }

    // Escape, Undo or another tab may have dropped the draft, which ends the drag.
    :dragging(drag) => if document.has_draft { continue_drag(drag, point) }
  }
}

fn continue_drag(take drag: Drag, point: Point) {
  document.show_draft(drag.move_to(point))
  selection.select(drag.held)
  @gesture = :dragging(drag)
}

// Escape puts the tool down, which ends the rectangle.
fn continue_box(from: Point, to: Point) {
  document.drop_draft()
  surface = tools.tool.surface else return
  shape = placing.new_rectangle(surface, from, to) else return
  document.show_draft(Plan { ..document.layout, shapes: document.layout.shapes + [shape] })
}

pub fn lift(event: PointerEvent) {
  is_click = @pointers.lift(event) and event.button == 0
  next: Gesture = if @pointers.count() > 0 { :panning } else { :idle }
  match replace(edit @gesture, next) {
    :dragging(drag) => {
      if drag.held is none and document.has_draft {
        toasts.show("Let go on a bay to give its bus that way in.")
      }

      document.keep_draft()
    }
    :pressing(drag) => click_handle(drag.handle)
    :boxing(_) if document.has_draft => {
      document.keep_draft()
      tools.inspect_new_shape()
    }
    :panning | :boxing(_) if is_click => click(camera.point_at(event.x, event.y))
    else => {}
  }
}

pub fn cancel(event: PointerEvent) {
  @pointers.cancel(event)
  @gesture = :idle
  document.drop_draft()
}

fn click_handle(handle: Handle) {
  if handle.grip is :part(_) | :tow(_) | :swivel(_) { selection.inspect(handle.grip.target()) }
}

fn click(point: Point) {
  if rehearsal.times is not none { return rehearsal.stop() }
  match tools.tool {
    :select => click_ground(point)
    :path => if part_at(point) is some(:bus(position)) {
      selection.inspect(:bus(position))
    } else {
      selection.clear()
    }
    :bus => tools.add_bus(point)
    :entrance => tools.add_entrance(point)
    :exit => tools.add_exit(point)
    :driveway | :sidewalk | :lawn | :building => tools.add_corner(point)
  }
}

// A click beside a bus only lets go of it, so that the next drag pans and doesn't move the
// driveway.
fn click_ground(point: Point) {
  if selection.chosen_bus is none and part_at(point) is some(part) {
    selection.inspect(part)
  } else {
    selection.clear()
  }
}

fn handle_for_tool(point: Point, reach: F64) -> Handle? {
  // It may start a little outside the entrance, and is then refused for that.
  if tools.tool == :path
      and document.leg == :arrival
      and document.layout.entrances.any(it => it.distance_to(point) <= gate_radius + reach) {
    return Handle { grip: :lead_in(none), at: point }
  }

  if tools.tool == :path and part_at(point) is some(:bus(position)) {
    return if document.leg == :departure {
      Handle { grip: :tow(position), at: point }
    } else {
      none
    }
  }

  handle = try handle_at(point, reach)
  if can_hold(tools.tool, handle.grip) { handle } else { none }
}

table can_hold(tool: tools.Tool, grip: drags.Grip) -> Bool {
  :select       | _                                       => true
  :bus or :path | :tow(_) or :swivel(_) or :part(:bus(_)) => true
  :path         | :new_waypoint(_, _) or :part(:waypoint(_, _)) => true
  :path         | :new_way_in_point(_, _) or :part(:way_in_point(_, _)) => true
  _             | _                                       => false
}

fn handle_at(point: Point, reach: F64) -> Handle? {
  if @handles.min_by(it => it.at.distance_to(point)) is some(it)
      and it.at.distance_to(point) <= reach {
    return it
  }

  under = part_at(point)
  if under is some(:bus(position)) { return Handle { grip: :part(:bus(position)), at: point } }
  if selection.chosen_bus is some(position)
      and drags.handle_on_track(document.layout, position, point, leg: document.leg) is some(it)
      and it.at.distance_to(point) <= reach * 0.6 {
    return it
  }

  // A shape has to be selected before it can be moved.
  part = try under
  if part is :shape(position) and selection.chosen_shape != position { return none }
  Handle { grip: :part(part), at: point }
}

// Of an entrance and an exit that overlap, the one that's selected is on top.
fn part_at(point: Point) -> Part? {
  on_top: Leg = match selection.part {
    some(:entrance(_)) => :arrival
    some(:exit(_)) => :departure
    else => document.leg
  }

  parts.part_at(document.layout, document.site, point, on_top)
}
