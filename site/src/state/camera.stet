// Which part of the site is on the screen.
import extra/gestures { Motion, Placement }
import ../rules/geometry { Bounds, Point }
import ./document

// The controls that float over the top and bottom of the map take up this many pixels.
pub const room_for_controls = 170.0

var stage_size = Point(900.0, 700.0)
var framed = document.layout.bounds()

// Until the person pans or zooms, the view follows the size of the window.
var chosen: Placement? = none

live placement = @chosen else fitting(@framed, @stage_size)

// The size of one pixel, in feet.
pub live pixel = 1.0 / @placement.scale
pub live shown = Bounds { low: point_at(0.0, 0.0), high: point_at(@stage_size.x, @stage_size.y) }

// A plan that has next to nothing in it is shown with room to draw a whole loop.
fn fitting(bounds: Bounds, stage: Point) -> Placement {
  size = if bounds.size().length() < 100.0 { Point(400.0, 280.0) } else { bounds.size() * 1.04 }
  scale = min(stage.x / size.x, max(stage.y - room_for_controls, 100.0) / size.y)
  origin = stage / 2.0 - bounds.center() * scale
  Placement { x: origin.x, y: origin.y, scale }
}

pub fn point_at(x: F64, y: F64) -> Point {
  (east, south) = @placement.point_under(x, y)
  Point(east, south)
}

pub fn resize(width: F64, height: F64) {
  if width > 0.0 and height > 0.0 { @stage_size = Point(width, height) }
}

pub fn follow(motion: Motion) {
  var moved = @placement
  moved.follow(motion, min_scale: 0.1, max_scale: 24.0)
  @chosen = moved
}

pub fn zoom(scale: F64) {
  follow(Motion { x: @stage_size.x / 2.0, y: @stage_size.y / 2.0, scale })
}

pub fn show(bounds: Bounds) { (@framed, @chosen) = (bounds, none) }

pub fn show_all() { show(document.layout.bounds()) }
