// What the keys do. The same list feeds the help sheet.
import widgets/shortcuts { Command }
import widgets/toasts
import ../rules/finder
import ../rules/geometry { Point }
import ../rules/parts { Part }
import ./camera
import ./document
import ./selection
import ./tools { Tool }

pub type Action =
  | undo
  | redo
  | remove
  | cancel
  | turn(degrees: F64)
  | zoom(F64)
  | show_all
  | pick(Tool)
  | finish_shape
  | remove_corner

// While a shape is being drawn, its keys come first.
pub live all = if tools.corners.is_empty() {
  general + for_tools()
} else {
  for_drawing + general + for_tools()
}

fn for_tools() -> List<Command<Action>> {
  Tool.all.map(tool => Command {
    id: Action.pick(tool),
    label: "{tool.label} tool",
    keys: tool.key,
  })
}

const for_drawing: List<Command<Action>> = [
  Command { id: :finish_shape, label: "Finish the shape", keys: "enter" },
  Command { id: :remove_corner, label: "Take back a corner", keys: "backspace" },
  Command { id: :remove_corner, label: "Take back a corner", keys: "mod+z" },
]

const general: List<Command<Action>> = [
  Command { id: :undo, label: "Undo", keys: "mod+z" },
  Command { id: :redo, label: "Redo", keys: "mod+shift+z" },
  Command { id: :remove, label: "Remove what's selected", keys: "delete" },
  Command { id: :remove, label: "Remove what's selected", keys: "backspace" },
  Command { id: :cancel, label: "Cancel", keys: "escape" },
  Command { id: :turn(-1.0), label: "Turn the bay left", keys: "[" },
  Command { id: :turn(1.0), label: "Turn the bay right", keys: "]" },
  Command { id: :zoom(1.5), label: "Zoom in", keys: "plus" },
  Command { id: :zoom(1.0 / 1.5), label: "Zoom out", keys: "-" },
  Command { id: :show_all, label: "Show the whole site", keys: "0" },
]

pub fn perform(chosen: Action, is_repeat: Bool = false) {
  match chosen {
    :undo => keeping_selection(() => document.step_back())
    :redo => keeping_selection(() => document.step_forward())
    :remove => remove()
    :cancel => cancel()
    :turn(degrees) => turn_bay(degrees, is_repeat)
    :zoom(scale) => camera.zoom(scale)
    :show_all => camera.show_all()
    :pick(tool) => tools.pick(tool)
    :finish_shape => tools.finish_shape()
    :remove_corner => tools.remove_corner()
  }
}

// Parts are known by position, so once one has come or gone the selection may mean another.
fn keeping_selection(step: fn()) {
  before = part_count()
  step()
  if part_count() != before { selection.clear() }
}

fn part_count() -> Int {
  layout = document.layout
  layout.buses.size + layout.shapes.size + layout.exits.size + layout.entrances.size
}

fn cancel() {
  if document.has_draft { document.drop_draft() } else { selection.clear() }
  tools.pick(:select)
}

fn remove() {
  if selection.part is some(part) { remove_part(part) }
}

pub fn remove_part(part: Part) {
  if document.has_draft or not part.can_remove(document.layout) { return }
  document.change(layout => part.remove(edit layout))
  if part.owner() is some(owner) { selection.select(owner) } else { selection.clear() }
}

pub fn find_path(position: Int) {
  if finder.find_path(document.layout, document.site, position) is some(waypoints) {
    document.change(it => it.buses[position].waypoints = copy waypoints)
    selection.select(:bus(position))
  } else if document.layout.exits.is_empty() {
    toasts.show("Mark an exit first, with the Exit tool.")
  } else {
    toasts.show(
      "No path was found that keeps to the driveway and clear of buildings. You can still drag one."
    )
  }
}

pub fn find_way_in(position: Int) {
  if finder.find_way_in(document.layout, document.site, position) is some(found) {
    document.change(it => it.buses[position].way_in = copy found)
    selection.select(:bus(position))
  } else {
    toasts.show(
      "No way in was found that keeps to the driveway and stops square in the bay. You can still drag one."
    )
  }
}

fn turn_bay(degrees: F64, is_repeat: Bool) {
  position = selection.chosen_bus else return
  if document.has_draft { return }
  document.change(layout => {
    edit parked = layout.buses[position]
    parked.park(parked.middle(), parked.heading + degrees.to_radians())
  }, is_repeat: is_repeat)
}

// The arrow keys are only taken while the map has the focus, since the panel needs them too.
pub fn nudge(event: KeyEvent) {
  direction = match event.key {
    "ArrowLeft" => Point(-1.0, 0.0)
    "ArrowRight" => Point(1.0, 0.0)
    "ArrowUp" => Point(0.0, -1.0)
    "ArrowDown" => Point(0.0, 1.0)
    else => return
  }

  part = selection.part else return
  if document.has_draft { return }
  event.prevent_default()
  offset = direction * if event.shift { 5.0 } else { 0.5 }
  document.change(layout => part.move(edit layout, offset), is_repeat: event.repeat)
}
