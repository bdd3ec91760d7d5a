// The review of the departures: who waits for whom to leave, and in what order they go.
part of review

// A drag changes one bus at a time, so the other trips can come from an `earlier` review.
pub fn Review.of_departures(layout: Plan, earlier: Review? = none) -> Review {
  claim result.trips.size == layout.buses.size and result.blockers.size == layout.buses.size
  claim every i, trip in result.trips {
    is_way_out_for(layout.buses[i], Ground(layout.shapes), layout.exits, layout.clearance, trip)
  }

  // No accepted path turns tighter than the bus that was entered can.
  claim every i, trip in result.trips {
    if trip.refusal is none { is_drivable(layout.buses[i], trip) }
  }

  // A bus waits for just those that are in the way of its accepted path, or in its exit.
  claim every leaving, trip in result.trips {
    every other, parked in layout.buses {
      result.blockers[leaving].has(other)
        == (trip.refusal is none
          and other != leaving
          and is_held_up(layout, layout.buses[leaving], trip, parked))
    }
  }

  claim if result.verdict is :unfinished {
    any trip in result.trips { trip.refusal is not none }
  }

  // The usual order comes from the waits alone, so no tick has a say in it.
  claim if result.verdict is :order(turns) {
    order.work_out(result.blockers) is :order(usual)
      and honors_ticks(layout, result.blockers, usual, turns)
  }

  // The harm: no driver is sent off without a path, or into a bus that's still parked.
  claim if result.verdict is :order(turns) {
    every turn, leaving in turns {
      result.trips[leaving].refusal is none
        and (every other, parked in layout.buses {
          other == leaving
            or turns[..turn].has(other)
            or not is_held_up(layout, layout.buses[leaving], result.trips[leaving], parked)
        })
    }
  }

  // The same on the ground: all that a bus sweeps keeps the clearance from those still parked, or
  // gets no nearer to one that's parked close behind it.
  claim if result.verdict is :order(turns) {
    every turn, leaving in turns {
      every other, parked in layout.buses {
        other == leaving
          or turns[..turn].has(other)
          or leaves_way_out_open(
            parked,
            layout.buses[leaving],
            result.trips[leaving],
            layout.clearance,
          )
      }
    }
  }

  // Nor is a driver sent toward an exit that another bus is still parked in.
  claim if result.verdict is :order(turns) {
    every turn, leaving in turns {
      every other, parked in layout.buses {
        other == leaving
          or turns[..turn].has(other)
          or leaves_exit_open(parked, result.trips[leaving], layout.exits)
      }
    }
  }

  // An accepted path keeps the clearance from every building that was drawn.
  claim every trip in result.trips {
    every shape in layout.shapes {
      if trip.refusal is none and shape.surface == :building {
        passes_clear(trip.sweep, shape.outline(), 0.01)
          and passes_clear(trip.sweep, shape.outline(), layout.clearance)
      }
    }
  }

  // Nor is anyone kept waiting for a bus that's neither in the way nor in the exit.
  claim every leaving, trip in result.trips {
    every other, parked in layout.buses {
      if result.blockers[leaving].has(other) {
        bars_way_out(parked, layout.buses[leaving], trip, layout.clearance)
          or stands_in_exit(parked, trip, layout.exits)
      }
    }
  }

  site = Ground(layout.shapes)
  trips = List.filled_by(layout.buses.size, i => {
    if earlier is some(known) and known.has_trip_for(layout, :departure, i) {
      known.trips[i]
    } else {
      way_out_of(layout.buses[i], site, layout.exits, layout.clearance)
    }
  })

  blockers = waits_to_leave(layout, trips)
  verdict: Verdict = match order.work_out(blockers) {
    :circles(named) => :circles(named)
    :order(turns) if trips.all(trip => trip.refusal is none) =>
      :order(long_routes_first(layout, blockers, turns))
    :order(_) => :unfinished
  }

  Review { layout, leg: :departure, trips, blockers, verdict }
}

// Even a trip that's been reused is just the one that would be worked out now.
spec fn is_way_out_for(
  parked: Bus,
  site: Ground,
  exits: [Spot],
  clearance: F64,
  trip: Trip,
) -> Bool {
  identical(trip, way_out_of(parked, site, exits, clearance))
    and is_traced_out(parked, trip)
    and is_judged_fairly_out(parked, site, exits, clearance, trip)
}

spec fn is_held_up(layout: Plan, leaving: Bus, trip: Trip, parked: Bus) -> Bool {
  opaque

  claim if result {
    bars_way_out(parked, leaving, trip, layout.clearance)
      or stands_in_exit(parked, trip, layout.exits)
  } else {
    leaves_way_out_open(parked, leaving, trip, layout.clearance)
      and leaves_exit_open(parked, trip, layout.exits)
  }

  does_block(Parked(parked), Leaving(leaving, trip, layout.exits), layout.clearance)
}

// For each bus, the others that are parked in the way of its accepted path, or in its exit.
fn waits_to_leave(layout: Plan, trips: [Trip]) -> List<List<Int>> {
  require trips.size == layout.buses.size
  claim result.size == trips.size and waiting.names_only_buses(result)
  claim every leaving, trip in trips {
    every other, parked in layout.buses {
      result[leaving].has(other)
        == (trip.refusal is none
          and other != leaving
          and is_held_up(layout, layout.buses[leaving], trip, parked))
    }
  }

  parked = List.filled_by(trips.size, i => Parked(layout.buses[i]))
  List.filled_by(trips.size, own => {
    if trips[own].refusal is not none { return [] }
    leaving = Leaving(layout.buses[own], trips[own], layout.exits)
    others_where(trips.size, own, other => does_block(parked[other], leaving, layout.clearance))
  })
}
