// Why one bus has to wait for another. `parked` is the outline of that other.
import ./distance { apart, has_corners_in_reach, is_clear_of, is_close_to }
import ./geometry { Outline, Point, Segment, tie }
import ./ground { Spot }
import ./plan { Bus, gate_radius }
import ./sweep { closes_gap_behind, keeps_gap_behind, passes_clear, passes_close }
import ./trip { Trip }

// Buses that are less than this many feet apart are touching.
pub const touching = 0.01

// No clearance reaches this far, so a bus that's any farther back needs no exception.
pub const close_behind = 10.0

// `trip` is the way out for `leaving`, and `reached` has the exits that it ends at.
pub fn does_block(
  parked: Outline,
  leaving: Bus,
  trip: Trip,
  reached: [Spot],
  clearance: F64,
) -> Bool {
  is_in_way_out(parked, leaving, trip, clearance) or is_in_any_gate(parked, reached)
}

// Buses are parked nose to tail on purpose, so one that's behind is only in the way of a path that
// comes nearer to it.
pub fn is_in_way_out(parked: Outline, leaving: Bus, trip: Trip, clearance: F64) -> Bool {
  claim if result {
    runs_into(parked, leaving, trip, clearance)
  } else {
    keeps_away_from(parked, leaving, trip, clearance)
  }

  if not trip.sweep.comes_within(parked, clearance) { return false }
  gap = gap_behind(parked, leaving) else return true
  trip.sweep.comes_nearer_behind(parked, gap)
}

// How far apart they are, if `parked` is close behind `leaving` and doesn't touch it.
pub fn gap_behind(parked: Outline, leaving: Bus) -> F64? {
  spec feet = leaving.outline().gap_to(parked)
  claim (result is not none) == (is_behind(parked, leaving) and 0.01 <= feet <= 10.0)
  claim if result is some(gap) { identical(gap, feet) }

  along = Point.toward(leaving.heading)
  if not parked.corners.all(it => (it - leaving.at).dot(along) + leaving.build.tail() <= tie) {
    return none
  }

  gap = leaving.outline().gap_to(parked)
  if touching <= gap <= close_behind { gap } else { none }
}

// Each blocks the other, whatever their paths are.
pub fn are_too_close(one: Bus, other: Bus, clearance: F64) -> Bool {
  one.outline().comes_within(other.outline(), clearance)
    and gap_behind(one.outline(), other) is none
    and gap_behind(other.outline(), one) is none
}

// A path may stop at an exit's rim, but its bus still has to drive through.
pub fn exits_reached(trip: Trip, exits: [Spot]) -> List<Spot> {
  claim identical(result, exits.filter(exit => leaves_by(trip, exit)))

  end = trip.track.last() else return []
  exits.filter(exit => exit.distance_to(end) <= gate_radius)
}

pub fn is_in_gate(body: Outline, gate: Spot) -> Bool {
  body.is_near(Segment { from: gate, to: gate }, gate_radius)
}

pub fn is_in_any_gate(body: Outline, gates: [Spot]) -> Bool {
  gates.any(it => is_in_gate(body, it))
}

// No corner of `parked` is ahead of the line of the other's rear bumper, but for rounding.
pub spec fn is_behind(parked: Outline, leaving: Bus) -> Bool {
  (build, at, heading) = (leaving.build, leaving.at, leaving.heading)
  every corner in parked.corners {
    (corner.x - at.x) * heading.cos()
        + (corner.y - at.y) * heading.sin()
        + (build.length - build.wheelbase - build.nose)
      <= 1e-6
  }
}

// The trip keeps the clearance from the parked bus, or else that's behind it and gets no nearer.
pub spec fn keeps_away_from(parked: Outline, leaving: Bus, trip: Trip, clearance: F64) -> Bool {
  passes_clear(trip.sweep, parked, clearance)
    or (gap_behind(parked, leaving) is some(gap) and keeps_gap_behind(trip.sweep, parked, gap))
}

// It comes within the clearance, and if the parked bus is behind it, nearer than they were parked.
pub spec fn runs_into(parked: Outline, leaving: Bus, trip: Trip, clearance: F64) -> Bool {
  passes_close(trip.sweep, parked, clearance)
    and (if gap_behind(parked, leaving) is some(gap) { closes_gap_behind(trip.sweep, parked, gap) })
}

spec fn leaves_by(trip: Trip, exit: Spot) -> Bool {
  trip.track.size > 0 and apart(exit, trip.track[trip.track.size - 1]) <= 20.0
}

// All of the parked bus is at least 20 ft from each exit that the trip ends at.
pub spec fn leaves_exit_open(parked: Outline, trip: Trip, exits: [Spot]) -> Bool {
  every exit in exits {
    if leaves_by(trip, exit) and has_corners_in_reach(parked) {
      is_clear_of(parked, Segment { from: exit, to: exit }, 20.0)
    }
  }
}

// Some of it is nearer than that to one of them.
pub spec fn stands_in_exit(parked: Outline, trip: Trip, exits: [Spot]) -> Bool {
  any exit in exits {
    leaves_by(trip, exit)
      and (if has_corners_in_reach(parked) {
        is_close_to(parked, Segment { from: exit, to: exit }, 20.0)
      })
  }
}
