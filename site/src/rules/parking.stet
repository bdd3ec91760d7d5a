// What both legs ask about a parked bus: whether it's in a gate, and whether it's nose to tail with
// another. blocks.stet and shutting_out.stet build their waits on this.
import ./geometry { Outline, Point, Segment, tie, touching }
import ./ground { Spot }
import ./plan { Bus, gate_radius }

// No clearance reaches this far, so a bus that's any farther back needs no exception.
pub const close_behind = 10.0

// A bus in its bay. Each is compared with every other, so its `body` is worked out just once.
pub type Parked { pub readonly vehicle: read Bus, pub readonly body: Outline }
  claim identical(@body, @vehicle.outline())

pub fn Parked.new(vehicle: Bus) -> Parked { Parked { vehicle, body: vehicle.outline() } }

pub fn Parked.is_in_gate(self, gate: Spot) -> Bool {
  @body.is_near(Segment { from: gate, to: gate }, gate_radius)
}

pub fn Parked.is_in_any_gate(self, gates: [Spot]) -> Bool { gates.any(it => @is_in_gate(it)) }

// How far apart they are, if the outline `rear` is close behind `front` and doesn't touch it.
pub fn gap_behind(rear: Outline, front: Bus) -> F64? {
  spec feet = front.outline().gap_to(rear)
  claim (result is not none) == (is_behind(rear, front) and 0.01 <= feet <= 10.0)
  claim if result is some(gap) { identical(gap, feet) }

  along = Point.toward(front.heading)
  if not rear.corners.all(it => (it - front.at).dot(along) + front.build.tail() <= tie) {
    return none
  }

  gap = front.outline().gap_to(rear)
  if touching <= gap <= close_behind { gap } else { none }
}

// Each blocks the other, whatever their paths are.
pub fn are_too_close(one: Bus, other: Bus, clearance: F64) -> Bool {
  one.outline().comes_within(other.outline(), clearance)
    and gap_behind(one.outline(), other) is none
    and gap_behind(other.outline(), one) is none
}

// No corner of `rear` is ahead of the line of the other's rear bumper, but for rounding.
pub spec fn is_behind(rear: Outline, front: Bus) -> Bool {
  (build, at, heading) = (front.build, front.at, front.heading)
  every corner in rear.corners {
    (corner.x - at.x) * heading.cos()
        + (corner.y - at.y) * heading.sin()
        + (build.length - build.wheelbase - build.nose)
      <= 1e-6
  }
}
