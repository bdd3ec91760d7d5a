// Why one bus has to wait for another that's parked.
import ./distance { apart, has_corners_in_reach, is_clear_of, is_close_to }
import ./geometry { Segment }
import ./ground { Spot }
import ./plan { Bus, Plan, exit_radius }
import ./trip { Trip }

pub fn is_blocked_by(parked: Bus, trip: Trip, layout: Plan) -> Bool {
  is_in_way(parked, trip, layout.clearance) or is_in_exit(parked, trip, layout.exits)
}

pub fn is_in_way(parked: Bus, trip: Trip, clearance: F64) -> Bool {
  trip.sweep.comes_within(parked.outline(), clearance)
}

// A path may stop at an exit's rim, but its bus still has to drive through.
pub fn is_in_exit(parked: Bus, trip: Trip, exits: [Spot]) -> Bool {
  claim if result {
    stands_in_exit(parked, trip, exits)
  } else {
    leaves_exit_open(parked, trip, exits)
  }

  end = trip.track.last() else return false
  exits.any(exit => exit.distance_to(end) <= exit_radius and is_parked_at(parked, exit))
}

pub fn is_parked_at(parked: Bus, exit: Spot) -> Bool {
  parked.outline().is_near(Segment { from: exit, to: exit }, exit_radius)
}

spec fn leaves_by(trip: Trip, exit: Spot) -> Bool {
  trip.track.size > 0 and apart(exit, trip.track[trip.track.size - 1]) <= 20.0
}

// All of the parked bus is at least 20 ft from each exit that the trip ends at.
pub spec fn leaves_exit_open(parked: Bus, trip: Trip, exits: [Spot]) -> Bool {
  every exit in exits {
    if leaves_by(trip, exit) and has_corners_in_reach(parked.outline()) {
      is_clear_of(parked.outline(), Segment { from: exit, to: exit }, 20.0)
    }
  }
}

// Some of it is nearer than that to one of them.
pub spec fn stands_in_exit(parked: Bus, trip: Trip, exits: [Spot]) -> Bool {
  any exit in exits {
    leaves_by(trip, exit)
      and (if has_corners_in_reach(parked.outline()) {
        is_close_to(parked.outline(), Segment { from: exit, to: exit }, 20.0)
      })
  }
}
