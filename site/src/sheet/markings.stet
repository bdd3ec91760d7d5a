// What a paint crew needs in order to lay out each bay with a tape.
import fields
import ../rules/bus { BusCorner }
import ../rules/geometry { Point }
import ../rules/plan { Plan }

// `front` and `rear` are the corners on the door's side.
pub data Marking { bay: Text, bus: Text, size: Text, front: Text, rear: Text }
pub Marking is fields.Fields

pub fn all(layout: Plan) -> List<Marking> {
  layout.by_bay().map(position => {
    parked = layout.buses[position]
    corners = parked.outline().corners
    Marking {
      bay: parked.bay,
      bus: parked.name,
      size: "{tape(parked.build.length)} × {tape(parked.build.width)}",
      front: directions(BusCorner.front_right.of(corners) - layout.mark),
      rear: directions(BusCorner.rear_right.of(corners) - layout.mark),
    }
  })
}

fn directions(offset: Point) -> Text {
  across = if offset.x < 0.0 { "W" } else { "E" }
  down = if offset.y < 0.0 { "N" } else { "S" }
  "{tape(offset.x.abs())} {across}, {tape(offset.y.abs())} {down}"
}

fn tape(feet: F64) -> Text {
  inches = (feet * 12.0).round().to_int_clamped()
  if inches % 12 == 0 { "{inches / 12} ft" } else { "{inches / 12} ft {inches % 12} in" }
}

expect directions(Point(-7.5, 11.99)) == "7 ft 6 in W, 12 ft S"
