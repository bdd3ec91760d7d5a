// Why one bus has to wait for another that's parked.
import ./distance { apart, has_corners_in_reach, is_clear_of }
import ./geometry { Segment }
import ./ground { Spot }
import ./plan { Bus }
import ./trip { Trip }

spec fn leaves_by(trip: Trip, exit: Spot) -> Bool {
  trip.track.size > 0 and apart(exit, trip.track[trip.track.size - 1]) <= 20.0
}

// All of the parked bus is at least 20 ft from each exit that the trip ends at.
pub spec fn leaves_exit_open(parked: Bus, trip: Trip, exits: [Spot]) -> Bool {
  every exit in exits {
    if leaves_by(trip, exit) and has_corners_in_reach(parked.outline()) {
      is_clear_of(parked.outline(), Segment { from: exit, to: exit }, 20.0)
    }
  }
}
