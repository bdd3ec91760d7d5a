// Geometry as SVG attributes. One unit of a drawing is one foot.
import ../rules/bus { Pose }
import ../rules/geometry { Bounds, Point }

fn pair(point: Point) -> Text {
  "{(point.x * 100.0).round() / 100.0} {(point.y * 100.0).round() / 100.0}"
}

pub fn line(points: [Point]) -> Text {
  if points.is_empty() { "" } else { "M" + points.map(pair).join("L") }
}

pub fn polygon(points: [Point]) -> Text { line(points) + "Z" }

pub fn moved_to(point: Point) -> Text { "translate({pair(point)})" }

pub fn posed(pose: Pose) -> Text {
  "{moved_to(pose.at)} rotate({pose.heading.to_degrees().to_fixed(1)})"
}

pub fn view_box(bounds: Bounds) -> Text { "{pair(bounds.low)} {pair(bounds.size())}" }
