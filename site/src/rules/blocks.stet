// Why one bus has to wait for another to leave. shutting_out.stet is the same for arrivals.
import ./distance { apart, has_corners_in_reach, is_clear_of, is_close_to }
import ./geometry { Segment }
import ./ground { Spot }
import ./parking { Parked, gap_behind }
import ./plan { Bus, gate_radius }
import ./sweep { closes_gap_behind, keeps_gap_behind, passes_clear, passes_close }
import ./trip { Trip }

// A bus on its way out, with the `exits` that it ends at.
pub type Leaving { vehicle: read Bus, trip: read Trip, exits: List<Spot> }

pub fn Leaving.new(vehicle: Bus, trip: Trip, all_exits: [Spot]) -> Leaving {
  Leaving { vehicle, trip, exits: exits_used(trip, all_exits) }
}

pub fn does_block(parked: Parked, leaving: Leaving, clearance: F64) -> Bool {
  is_in_way_out(parked, leaving, clearance) or parked.is_in_any_gate(leaving.exits)
}

// Buses are parked nose to tail on purpose, so one that's behind is only in the way of a path that
// comes nearer to it.
pub fn is_in_way_out(parked: Parked, leaving: Leaving, clearance: F64) -> Bool {
  claim if result {
    bars_way_out(parked.vehicle, leaving.vehicle, leaving.trip, clearance)
  } else {
    leaves_way_out_open(parked.vehicle, leaving.vehicle, leaving.trip, clearance)
  }

  if not leaving.trip.sweep.comes_within(parked.body, clearance) { return false }
  gap = gap_behind(parked.body, leaving.vehicle) else return true
  leaving.trip.sweep.comes_nearer_behind(parked.body, gap)
}

// A path may stop at an exit's rim, but its bus still has to drive through.
fn exits_used(trip: Trip, exits: [Spot]) -> List<Spot> {
  claim identical(result, exits.filter(exit => leaves_by(trip, exit)))

  end = trip.track.last() else return []
  exits.filter(exit => exit.distance_to(end) <= gate_radius)
}

// The trip keeps the clearance from the parked bus, or else that's behind it and gets no nearer.
pub spec fn leaves_way_out_open(parked: Bus, leaving: Bus, trip: Trip, clearance: F64) -> Bool {
  body = parked.outline()
  passes_clear(trip.sweep, body, clearance)
    or (gap_behind(body, leaving) is some(gap) and keeps_gap_behind(trip.sweep, body, gap))
}

// It comes within the clearance, and if the parked bus is behind it, nearer than they were parked.
pub spec fn bars_way_out(parked: Bus, leaving: Bus, trip: Trip, clearance: F64) -> Bool {
  body = parked.outline()
  passes_close(trip.sweep, body, clearance)
    and (if gap_behind(body, leaving) is some(gap) { closes_gap_behind(trip.sweep, body, gap) })
}

spec fn leaves_by(trip: Trip, exit: Spot) -> Bool {
  trip.track.size > 0 and apart(exit, trip.track[trip.track.size - 1]) <= 20.0
}

// All of the parked bus is at least 20 ft from each exit that the trip ends at.
pub spec fn leaves_exit_open(parked: Bus, trip: Trip, exits: [Spot]) -> Bool {
  body = parked.outline()
  every exit in exits {
    if leaves_by(trip, exit) and has_corners_in_reach(body) {
      is_clear_of(body, Segment { from: exit, to: exit }, 20.0)
    }
  }
}

// Some of it is nearer than that to one of them.
pub spec fn stands_in_exit(parked: Bus, trip: Trip, exits: [Spot]) -> Bool {
  body = parked.outline()
  any exit in exits {
    leaves_by(trip, exit)
      and (if has_corners_in_reach(body) {
        is_close_to(body, Segment { from: exit, to: exit }, 20.0)
      })
  }
}
