// Checks a whole plan: which paths are accepted, who blocks whom, and in what order buses can go.
import ./blocks {
  does_block, exits_reached, is_in_way, keeps_away_from, leaves_exit_open, runs_into,
  stands_in_exit,
}
import ./ground { Ground, Spot }
import ./order
import ./plan { Bus, Plan }
import ./sameness { are_same_points, are_same_shapes, is_same_bus, is_same_number }
import ./sweep { passes_clear }
import ./trip { Trip, is_drivable, is_judged_fairly, is_traced_from, trip_of }
import ./waiting { is_circle, is_workable }

// A plan is `unfinished` while some bus has no accepted path.
pub type Verdict = order(List<Int>) | circles(List<List<Int>>) | unfinished

// `trips` and `blockers` have an item for each of the plan's buses.
pub type Review {
  layout: Plan,
  pub readonly trips: List<Trip>,
  pub readonly blockers: List<List<Int>>,
  pub readonly verdict: Verdict,
}
  claim @trips.size == @layout.buses.size and @blockers.size == @trips.size
  claim match @verdict {
    :circles(named) => waiting.names_every_circle(@blockers, named)
    else => every circle: [Int] { not is_circle(@blockers, circle) }
  }
  claim if @verdict is :order(turns) { is_workable(@blockers, turns) }
  claim every i, trip in @trips {
    is_trip_for(@layout.buses[i], Ground(@layout.shapes), @layout.exits, @layout.clearance, trip)
  }

// Even a trip that's been reused is just the one that would be worked out now.
spec fn is_trip_for(parked: Bus, site: Ground, exits: [Spot], clearance: F64, trip: Trip) -> Bool {
  identical(trip, trip_of(parked, site, exits, clearance))
    and is_traced_from(parked, trip)
    and is_judged_fairly(parked, site, exits, clearance, trip)
}

spec fn is_held_up(layout: Plan, leaving: Bus, trip: Trip, parked: Bus) -> Bool {
  opaque

  spec body = parked.outline()
  claim if result {
    runs_into(body, leaving, trip, layout.clearance) or stands_in_exit(body, trip, layout.exits)
  } else {
    keeps_away_from(body, leaving, trip, layout.clearance)
      and leaves_exit_open(body, trip, layout.exits)
  }

  does_block(parked.outline(), leaving, trip, exits_reached(trip, layout.exits), layout.clearance)
}

// A drag changes one bus at a time, so the other trips can come from an `earlier` review.
pub fn Review.of(layout: Plan, earlier: Review? = none) -> Review {
  claim result.trips.size == layout.buses.size and result.blockers.size == layout.buses.size
  claim every i, trip in result.trips {
    is_trip_for(layout.buses[i], Ground(layout.shapes), layout.exits, layout.clearance, trip)
  }

  claim every i, trip in result.trips {
    if trip.refusal is none { is_drivable(layout.buses[i], trip) }
  }

  // A bus waits for just those that are in the way of its accepted path, or in its exit.
  claim every leaving, trip in result.trips {
    every other, parked in layout.buses {
      result.blockers[leaving].has(other)
        == (trip.refusal is none
          and other != leaving
          and is_held_up(layout, layout.buses[leaving], trip, parked))
    }
  }

  claim if result.verdict is :unfinished {
    any trip in result.trips { trip.refusal is not none }
  }

  // The harm: no driver is sent off without a path, or into a bus that's still parked.
  claim if result.verdict is :order(turns) {
    every turn, leaving in turns {
      result.trips[leaving].refusal is none
        and (every other, parked in layout.buses {
          other == leaving
            or turns[..turn].has(other)
            or not is_held_up(layout, layout.buses[leaving], result.trips[leaving], parked)
        })
    }
  }

  // The same on the ground: all that a bus sweeps keeps the clearance from those still parked, or
  // gets no nearer to one that's parked close behind it.
  claim if result.verdict is :order(turns) {
    every turn, leaving in turns {
      every other, parked in layout.buses {
        other == leaving
          or turns[..turn].has(other)
          or keeps_away_from(
            parked.outline(),
            layout.buses[leaving],
            result.trips[leaving],
            layout.clearance,
          )
      }
    }
  }

  // Nor is a driver sent toward an exit that another bus is still parked in.
  claim if result.verdict is :order(turns) {
    every turn, leaving in turns {
      every other, parked in layout.buses {
        other == leaving
          or turns[..turn].has(other)
          or leaves_exit_open(parked.outline(), result.trips[leaving], layout.exits)
      }
    }
  }

  // An accepted path keeps the clearance from every building that was drawn.
  claim every trip in result.trips {
    every shape in layout.shapes {
      if trip.refusal is none and shape.surface == :building {
        passes_clear(trip.sweep, shape.outline(), 0.01)
          and passes_clear(trip.sweep, shape.outline(), layout.clearance)
      }
    }
  }

  // Nor is anyone kept waiting for a bus that's neither in the way nor in the exit.
  claim every leaving, trip in result.trips {
    every other, parked in layout.buses {
      if result.blockers[leaving].has(other) {
        runs_into(parked.outline(), layout.buses[leaving], trip, layout.clearance)
          or stands_in_exit(parked.outline(), trip, layout.exits)
      }
    }
  }

  site = Ground(layout.shapes)
  trips = List.filled_by(layout.buses.size, i => {
    if earlier is some(known) and known.has_trip_for(layout, i) {
      known.trips[i]
    } else {
      trip_of(layout.buses[i], site, layout.exits, layout.clearance)
    }
  })

  blockers = List.filled_by(trips.size, i => blockers_of(i, trips[i], layout))
  verdict: Verdict = match order.work_out(blockers) {
    :circles(named) => :circles(named)
    :order(turns) if trips.all(trip => trip.refusal is none) => :order(turns)
    :order(_) => :unfinished
  }

  Review { layout, trips, blockers, verdict }
}

fn Review.has_trip_for(self, layout: Plan, position: Int) -> Bool {
  require 0 <= position < layout.buses.size
  claim result
    == (position < @trips.size
      and identical(@layout.buses[position], layout.buses[position])
      and identical(@layout.shapes, layout.shapes)
      and identical(@layout.exits, layout.exits)
      and identical(@layout.clearance, layout.clearance))

  position < @trips.size
    and is_same_bus(@layout.buses[position], layout.buses[position])
    and are_same_shapes(@layout.shapes, layout.shapes)
    and are_same_points(@layout.exits, layout.exits)
    and is_same_number(@layout.clearance, layout.clearance)
}

// The other buses that are parked in the way of an accepted path, or in its exit.
fn blockers_of(leaving: Int, trip: Trip, layout: Plan) -> List<Int> {
  require 0 <= leaving < layout.buses.size
  claim every other in result { 0 <= other < layout.buses.size }
  claim every other, parked in layout.buses {
    result.has(other)
      == (trip.refusal is none
        and other != leaving
        and is_held_up(layout, layout.buses[leaving], trip, parked))
  }

  var found = List<Int>()
  if trip.refusal is not none { return found }
  reached = exits_reached(trip, layout.exits)
  for other, parked in layout.buses {
    if other != leaving
        and does_block(parked.outline(), layout.buses[leaving], trip, reached, layout.clearance) {
      found.push(other)
    }
  }

  found
}

pub type Standing = free | waiting | in_circle | refused

pub fn Review.standing(self, position: Int) -> Standing {
  require 0 <= position < @trips.size
  spec is_accepted = @trips[position].refusal is none
  claim (result == :refused) == not is_accepted
  claim (result == :free) == (is_accepted and @blockers[position].is_empty())
  claim (result == :in_circle) == (is_accepted and not waiting.is_in_no_circle(@blockers, position))

  if @trips[position].refusal is not none { return :refused }
  if @verdict is :circles(named) and named.any(it => it.has(position)) { return :in_circle }
  if @blockers[position].is_empty() { :free } else { :waiting }
}

pub fn Review.buses_that_are(self, standing: Standing) -> List<Int> {
  claim every position in 0..@trips.size {
    result.has(position) == (@standing(position) == standing)
  }

  claim lists_buses_once(result, @trips.size)

  @positions().filter(it => @standing(it) == standing)
}

// Those that a bus waits for only because they're parked in its exit.
pub fn Review.exit_blockers(self, position: Int) -> List<Int> {
  require 0 <= position < @trips.size

  @blockers[position].filter(
    it => not is_in_way(
      @layout.buses[it].outline(),
      @layout.buses[position],
      @trips[position],
      @layout.clearance,
    )
  )
}

pub fn Review.held_up_by(self, position: Int) -> List<Int> {
  claim every other, waits_for in @blockers { result.has(other) == waits_for.has(position) }
  claim lists_buses_once(result, @trips.size)

  @positions().filter(it => @blockers[it].has(position))
}

spec fn lists_buses_once(positions: [Int], count: Int) -> Bool {
  waiting.has_no_repeats(positions) and (every position in positions { 0 <= position < count })
}

pub fn Review.positions(self) -> List<Int> { List.filled_by(@trips.size, i => Int(i)) }

// The same buses in the order that they leave, if there is one.
pub fn Review.in_turn(self, positions: [Int]) -> List<Int> {
  claim every position in 0..@trips.size { result.has(position) == positions.has(position) }

  if @verdict is :order(turns) { turns.filter(it => positions.has(it)) } else { positions }
}
