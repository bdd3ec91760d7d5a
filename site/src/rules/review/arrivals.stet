// The review of the arrivals: who waits outside for whom, and in what order they come in.
part of review

// As for departures, the ways in that haven't changed can come from an `earlier` review.
pub fn Review.of_arrivals(layout: Plan, earlier: Review? = none) -> Review {
  claim result.trips.size == layout.buses.size and result.blockers.size == layout.buses.size
  claim every i, trip in result.trips {
    is_way_in_for(layout.buses[i], Ground(layout.shapes), layout.entrances, layout.clearance, trip)
  }

  // A bus waits for just those whose accepted way in it would shut.
  claim every outside, parked in layout.buses {
    every other, trip in result.trips {
      result.blockers[outside].has(other)
        == (trip.refusal is none
          and other != outside
          and would_shut_out(layout, parked, layout.buses[other], trip))
    }
  }

  claim if result.verdict is :unfinished {
    any trip in result.trips { trip.refusal is not none }
  }

  // Each turn goes to the earliest bay letter that can come.
  claim if result.verdict is :order(turns) {
    every turn, arriving in turns {
      every other, parked in layout.buses {
        not (can_go(result.blockers, turns[..turn], other)
          and is_earlier_bay(parked, layout.buses[arriving]))
      }
    }
  }

  // The harm: every driver can steer the whole way in, and ends in the bus's own bay.
  claim if result.verdict is :order(_) {
    every i, trip in result.trips {
      trip.refusal is none
        and is_drivable(layout.buses[i], trip)
        and ends_in_its_bay(layout.buses[i], trip)
    }
  }

  // No bus comes after one that would shut it out.
  claim if result.verdict is :order(turns) {
    every turn, arriving in turns {
      every sooner in 0..turn {
        not would_shut_out(
          layout,
          layout.buses[turns[sooner]],
          layout.buses[arriving],
          result.trips[arriving],
        )
      }
    }
  }

  // So no driver is sent too near a bus that's already parked, or to an entrance that one is in.
  claim if result.verdict is :order(turns) {
    every turn, arriving in turns {
      every sooner in 0..turn {
        (parked, trip) = (layout.buses[turns[sooner]], result.trips[arriving])
        leaves_way_in_open(parked, layout.buses[arriving], trip, layout.clearance)
          and leaves_entrance_open(parked, trip, layout.entrances)
      }
    }
  }

  // An accepted way in keeps the clearance from every building that was drawn.
  claim every trip in result.trips {
    every shape in layout.shapes {
      if trip.refusal is none and shape.surface == :building {
        passes_clear(trip.sweep, shape.outline(), layout.clearance)
      }
    }
  }

  // Nor is anyone kept outside who'd be in neither the way nor the entrance.
  claim every outside, parked in layout.buses {
    every other, trip in result.trips {
      if result.blockers[outside].has(other) {
        bars_way_in(parked, layout.buses[other], trip, layout.clearance)
          or stands_in_entrance(parked, trip, layout.entrances)
      }
    }
  }

  site = Ground(layout.shapes)
  trips = List.filled_by(layout.buses.size, i => {
    if earlier is some(known) and known.has_trip_for(layout, :arrival, i) {
      known.trips[i]
    } else {
      way_in_of(layout.buses[i], site, layout.entrances, layout.clearance)
    }
  })

  blockers = waits_outside(layout, trips)
  verdict: Verdict = match order.work_out_by(blockers, layout.by_bay()) {
    :circles(named) => :circles(named)
    :order(turns) if trips.all(trip => trip.refusal is none) => :order(turns)
    :order(_) => :unfinished
  }

  Review { layout, leg: :arrival, trips, blockers, verdict }
}

spec fn is_way_in_for(
  parked: Bus,
  site: Ground,
  entrances: [Spot],
  clearance: F64,
  trip: Trip,
) -> Bool {
  identical(trip, way_in_of(parked, site, entrances, clearance))
    and is_traced_in(parked, trip)
    and is_judged_fairly_in(parked, site, entrances, clearance, trip)
}

// Once it's in, `parked` would be in the way of the bus that's `arriving`, or in its entrance.
spec fn would_shut_out(layout: Plan, parked: Bus, arriving: Bus, trip: Trip) -> Bool {
  opaque

  claim if result {
    bars_way_in(parked, arriving, trip, layout.clearance)
      or stands_in_entrance(parked, trip, layout.entrances)
  } else {
    leaves_way_in_open(parked, arriving, trip, layout.clearance)
      and leaves_entrance_open(parked, trip, layout.entrances)
  }

  does_shut_out(Parked(parked), Arriving(arriving, trip, layout.entrances), layout.clearance)
}

// For each bus, the others that have to come in before it parks.
fn waits_outside(layout: Plan, trips: [Trip]) -> List<List<Int>> {
  require trips.size == layout.buses.size
  claim result.size == trips.size and waiting.names_only_buses(result)
  claim every outside, parked in layout.buses {
    every other, trip in trips {
      result[outside].has(other)
        == (trip.refusal is none
          and other != outside
          and would_shut_out(layout, parked, layout.buses[other], trip))
    }
  }

  arriving = List.filled_by(trips.size, i => Arriving(layout.buses[i], trips[i], layout.entrances))
  List.filled_by(trips.size, outside => {
    parked = Parked(layout.buses[outside])
    others_where(
      trips.size,
      outside,
      other => trips[other].refusal is none
        and does_shut_out(parked, arriving[other], layout.clearance),
    )
  })
}

// Whatever the entrances and the ways in are, each departure path is judged the same, and so is
// each wait. Review.of_departures is proved to have just these trips and waits.
pub proof fn arrivals_change_no_departure(
  layout: Plan,
  other: Plan,
  leaving: Int,
  parked: Int,
  trip: Trip,
) {
  require have_same_departures(layout, other)
  require 0 <= leaving < layout.buses.size and 0 <= parked < layout.buses.size
  claim identical(
    way_out_of(layout.buses[leaving], Ground(layout.shapes), layout.exits, layout.clearance),
    way_out_of(other.buses[leaving], Ground(other.shapes), other.exits, other.clearance),
  )

  claim is_held_up(layout, layout.buses[leaving], trip, layout.buses[parked])
    == is_held_up(other, other.buses[leaving], trip, other.buses[parked])
}
