// Where new things go when they're put on the map.
import ./bus { Model }
import ./geometry { Outline, Point }
import ./ground { Corner, Ground, Shape, Surface, on_site }
import ./plan { Bus, Plan }

// A bus that's put down within this many feet of a curb pulls up to it, leaving `curb_gap`.
const curb_pull = 10.0
const curb_gap = 1.0

// A new bus is built like the last one, and faces so that its door is toward the nearest curb.
pub fn new_bus(layout: Plan, site: Ground, point: Point) -> Bus {
  build = layout.buses.last()?.build else Model.conventional.build()
  (name, bay) = (layout.unused_name(), layout.unused_letter())
  curb = site.nearest_curb(point, 60.0) else return Bus(name, build, point, 0.0, bay: bay)
  at_curb = curb.at - Point.toward(curb.heading).to_right() * (build.width / 2.0 + curb_gap)
  middle = if curb.at.distance_to(point) < curb_pull { at_curb } else { point }
  Bus(name, build, middle, curb.heading, bay: bay)
}

// A corner goes on a whole foot, and lines up with an earlier one that's nearly level with it.
pub fn next_corner(earlier: [Point], point: Point, reach: F64) -> Point {
  snapped = point.snapped(1.0)
  Point(
    earlier.last_where(it => (it.x - point.x).abs() < reach)?.x else snapped.x,
    earlier.last_where(it => (it.y - point.y).abs() < reach)?.y else snapped.y,
  )
}

// It's none if the corners enclose nothing, since such a shape couldn't be seen or selected.
pub fn new_shape(surface: Surface, corners: [Point]) -> Shape? {
  if corners.size < 3 or area(Outline(corners)) < 1.0 { return none }
  radius = if surface is :driveway | :lawn { 20.0 } else { 0.0 }
  Shape { surface, corners: corners.map(it => Corner { at: on_site(it), radius }) }
}

pub fn new_rectangle(surface: Surface, one: Point, opposite: Point) -> Shape? {
  (a, b) = (one.snapped(1.0), opposite.snapped(1.0))
  new_shape(surface, [a, Point(b.x, a.y), b, Point(a.x, b.y)])
}

fn area(outline: Outline) -> F64 {
  var twice = 0.0
  for edge in outline.edges { twice += edge.from.to_right().dot(edge.to) }
  twice.abs() / 2.0
}
