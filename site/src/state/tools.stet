// The tool in hand, and the shape that it's partway through drawing.
import widgets/toasts
import ../rules/geometry { Point }
import ../rules/ground { Surface, on_site }
import ../rules/placing
import ./camera
import ./document
import ./rehearsal
import ./selection

pub table Tool | label: Str | key: Str | surface: Surface? {
  select       | "Select"   | "v"      | none
  driveway     | "Driveway" | "d"      | :driveway
  sidewalk     | "Sidewalk" | "s"      | :sidewalk
  lawn         | "Lawn"     | "l"      | :lawn
  building     | "Building" | "u"      | :building
  entrance     | "Entrance" | "n"      | none
  exit         | "Exit"     | "e"      | none
  bus          | "Bus"      | "b"      | none
  path         | "Path"     | "p"      | none
}

pub var tool = Tool.select
pub var corners: List<Point> = []

// Where the next corner would go.
pub var aim: Point? = none

pub fn pick(chosen: Tool) {
  if chosen != @tool { (@tool, @corners, @aim) = (chosen, [], none) }
  rehearsal.stop()
  if chosen is not :select | :path { selection.clear() }
}

pub fn hover(point: Point) {
  if not @corners.is_empty() { @aim = corner_for(point) }
}

fn corner_for(point: Point) -> Point { placing.next_corner(@corners, point, 8.0 * camera.pixel) }

// A click on the first corner closes the shape, and so does a second click on the last.
pub fn add_corner(point: Point) {
  corner = corner_for(point)
  if @corners.first() != corner and @corners.last() != corner {
    @corners.push(corner)
  } else if @corners.size >= 3 {
    finish_shape()
  }
}

pub fn remove_corner() { @corners.pop() }

pub fn finish_shape() {
  surface = @tool.surface else return
  shape = placing.new_shape(surface, @corners) else {
    toasts.show("A shape needs three corners that aren't in a line.")
    return
  }

  document.change(it => it.shapes.push(shape))
  inspect_new_shape()
}

pub fn inspect_new_shape() {
  pick(:select)
  selection.inspect(:shape(document.layout.shapes.size - 1))
}

pub fn add_bus(point: Point) {
  added = placing.new_bus(document.layout, document.site, point)

  // The first half of a double click may have pulled a bus up to this very spot.
  if document.layout.buses.any(it => it.outline().has(added.middle())) { return }
  document.change(it => it.buses.push(added))
  selection.inspect(:bus(document.layout.buses.size - 1))
}

pub fn add_exit(point: Point) {
  document.change(it => it.exits.push(on_site(point.snapped(1.0))))
  pick(:select)
  selection.inspect(:exit(document.layout.exits.size - 1))
}

pub fn add_entrance(point: Point) {
  document.change(it => it.entrances.push(on_site(point.snapped(1.0))))
  pick(:select)
  selection.inspect(:entrance(document.layout.entrances.size - 1))
}
