// Whether two parts of a plan are the very same, so that anything worked out from them is too. `==`
// isn't enough, since it takes 0 and -0 as equal, and they can give different angles.
import ./geometry { Point }
import ./ground { Shape }
import ./plan { Bus }

pub fn is_same_bus(one: Bus, other: Bus) -> Bool {
  claim result == identical(one, other)

  (a, b) = (one.build, other.build)
  one.name == other.name
    and one.bay == other.bay
    and is_same_number(a.length, b.length)
    and is_same_number(a.width, b.width)
    and is_same_number(a.wheelbase, b.wheelbase)
    and is_same_number(a.nose, b.nose)
    and is_same_number(a.turn_radius, b.turn_radius)
    and is_same_point(one.at, other.at)
    and is_same_number(one.heading, other.heading)
    and are_same_points(one.waypoints, other.waypoints)
    and are_same_points(one.way_in.waypoints, other.way_in.waypoints)
    and one.way_in.ends_in_bay == other.way_in.ends_in_bay
    and one.leaves_first == other.leaves_first
}

pub fn are_same_shapes(these: [Shape], those: [Shape]) -> Bool {
  claim result == identical(these, those)

  match_in_pairs(these, those, is_same_shape)
}

pub fn are_same_points(these: [Point], those: [Point]) -> Bool {
  claim result == identical(these, those)

  match_in_pairs(these, those, is_same_point)
}

fn is_same_shape(one: Shape, other: Shape) -> Bool {
  claim result == identical(one, other)

  one.surface == other.surface
    and match_in_pairs(
      one.corners,
      other.corners,
      (a, b) => is_same_point(a.at, b.at) and is_same_number(a.radius, b.radius),
    )
}

fn is_same_point(one: Point, other: Point) -> Bool {
  is_same_number(one.x, other.x) and is_same_number(one.y, other.y)
}

pub fn is_same_number(one: F64, other: F64) -> Bool { one.bits() == other.bits() }

fn match_in_pairs<T>(these: [T], those: [T], is_match: fn(T, T) -> Bool) -> Bool {
  if these.size != those.size { return false }
  for i, item in these {
    if not is_match(item, those[i]) { return false }
  }

  true
}
