// Checks a whole plan: which paths are accepted, who blocks whom, and in what order buses can go.
// One review is of the departures, and another is of the arrivals.
import ./blocks {
  Leaving, bars_way_out, does_block, is_in_way_out, leaves_exit_open, leaves_way_out_open,
  stands_in_exit,
}
import ./ground { Ground, Spot }
import ./order
import ./parking { Parked }
import ./plan { Bus, Leg, Plan, have_same_departures, is_earlier_bay }
import ./sameness { are_same_points, are_same_shapes, is_same_bus, is_same_number }
import ./shutting_out {
  Arriving, bars_way_in, does_shut_out, is_in_way_in, leaves_entrance_open, leaves_way_in_open,
  stands_in_entrance,
}
import ./sweep { passes_clear }
import ./trip { Trip, is_drivable }
import ./waiting { can_go, is_circle, is_workable }
import ./way_in { ends_in_its_bay, is_judged_fairly_in, is_traced_in, way_in_of }
import ./way_out { is_judged_fairly_out, is_traced_out, way_out_of }

// A plan is `unfinished` while some bus has no accepted path.
pub type Verdict = order(List<Int>) | circles(List<List<Int>>) | unfinished

// `trips` and `blockers` have an item for each of the plan's buses. A bus's blockers are those
// that it waits for.
pub type Review {
  layout: Plan,
  pub readonly leg: Leg,
  pub readonly trips: List<Trip>,
  pub readonly blockers: List<List<Int>>,
  pub readonly verdict: Verdict,
}
  claim @trips.size == @layout.buses.size and @blockers.size == @trips.size
  claim match @verdict {
    :circles(named) => waiting.names_every_circle(@blockers, named)
    else => every circle: [Int] { not is_circle(@blockers, circle) }
  }
  claim if @verdict is :order(turns) { is_workable(@blockers, turns) }
  claim every i, trip in @trips {
    match @leg {
      :departure => is_way_out_for(
        @layout.buses[i],
        Ground(@layout.shapes),
        @layout.exits,
        @layout.clearance,
        trip,
      )
      :arrival => is_way_in_for(
        @layout.buses[i],
        Ground(@layout.shapes),
        @layout.entrances,
        @layout.clearance,
        trip,
      )
    }
  }

// Even a trip that's been reused is just the one that would be worked out now.
spec fn is_way_out_for(
  parked: Bus,
  site: Ground,
  exits: [Spot],
  clearance: F64,
  trip: Trip,
) -> Bool {
  identical(trip, way_out_of(parked, site, exits, clearance))
    and is_traced_out(parked, trip)
    and is_judged_fairly_out(parked, site, exits, clearance, trip)
}

spec fn is_way_in_for(
  parked: Bus,
  site: Ground,
  entrances: [Spot],
  clearance: F64,
  trip: Trip,
) -> Bool {
  identical(trip, way_in_of(parked, site, entrances, clearance))
    and is_traced_in(parked, trip)
    and is_judged_fairly_in(parked, site, entrances, clearance, trip)
}

spec fn is_held_up(layout: Plan, leaving: Bus, trip: Trip, parked: Bus) -> Bool {
  opaque

  claim if result {
    bars_way_out(parked, leaving, trip, layout.clearance)
      or stands_in_exit(parked, trip, layout.exits)
  } else {
    leaves_way_out_open(parked, leaving, trip, layout.clearance)
      and leaves_exit_open(parked, trip, layout.exits)
  }

  does_block(Parked(parked), Leaving(leaving, trip, layout.exits), layout.clearance)
}

// Ticked buses go first, by bay letter, and the others follow in their `usual` order.
spec fn should_go_before(layout: Plan, usual: [Int], one: Int, other: Int) -> Bool {
  (first, second) = (layout.buses[one], layout.buses[other])
  if second.leaves_first {
    first.leaves_first and not is_earlier_bay(second, first)
  } else {
    first.leaves_first or waiting.is_listed_before(usual, one, other)
  }
}

// A bus only goes before one that it should follow if that one, or a bus between them, waits for
// it. Just one workable order is like that.
spec fn honors_ticks(layout: Plan, blockers: [List<Int>], usual: [Int], turns: [Int]) -> Bool {
  (layout.buses.any(it => it.leaves_first) or turns == usual)
    and (every later in 0..turns.size {
      every sooner in 0..later {
        should_go_before(layout, usual, turns[sooner], turns[later])
          or waiting.is_needed_by(blockers, turns, sooner, later)
      }
    })
}

// A drag changes one bus at a time, so the other trips can come from an `earlier` review.
pub fn Review.of_departures(layout: Plan, earlier: Review? = none) -> Review {
  claim result.trips.size == layout.buses.size and result.blockers.size == layout.buses.size
  claim every i, trip in result.trips {
    is_way_out_for(layout.buses[i], Ground(layout.shapes), layout.exits, layout.clearance, trip)
  }

  claim every i, trip in result.trips {
    if trip.refusal is none { is_drivable(layout.buses[i], trip) }
  }

  // A bus waits for just those that are in the way of its accepted path, or in its exit.
  claim every leaving, trip in result.trips {
    every other, parked in layout.buses {
      result.blockers[leaving].has(other)
        == (trip.refusal is none
          and other != leaving
          and is_held_up(layout, layout.buses[leaving], trip, parked))
    }
  }

  claim if result.verdict is :unfinished {
    any trip in result.trips { trip.refusal is not none }
  }

  // The usual order comes from the waits alone, so no tick has a say in it.
  claim if result.verdict is :order(turns) {
    order.work_out(result.blockers) is :order(usual)
      and honors_ticks(layout, result.blockers, usual, turns)
  }

  // The harm: no driver is sent off without a path, or into a bus that's still parked.
  claim if result.verdict is :order(turns) {
    every turn, leaving in turns {
      result.trips[leaving].refusal is none
        and (every other, parked in layout.buses {
          other == leaving
            or turns[..turn].has(other)
            or not is_held_up(layout, layout.buses[leaving], result.trips[leaving], parked)
        })
    }
  }

  // The same on the ground: all that a bus sweeps keeps the clearance from those still parked, or
  // gets no nearer to one that's parked close behind it.
  claim if result.verdict is :order(turns) {
    every turn, leaving in turns {
      every other, parked in layout.buses {
        other == leaving
          or turns[..turn].has(other)
          or leaves_way_out_open(
            parked,
            layout.buses[leaving],
            result.trips[leaving],
            layout.clearance,
          )
      }
    }
  }

  // Nor is a driver sent toward an exit that another bus is still parked in.
  claim if result.verdict is :order(turns) {
    every turn, leaving in turns {
      every other, parked in layout.buses {
        other == leaving
          or turns[..turn].has(other)
          or leaves_exit_open(parked, result.trips[leaving], layout.exits)
      }
    }
  }

  // An accepted path keeps the clearance from every building that was drawn.
  claim every trip in result.trips {
    every shape in layout.shapes {
      if trip.refusal is none and shape.surface == :building {
        passes_clear(trip.sweep, shape.outline(), 0.01)
          and passes_clear(trip.sweep, shape.outline(), layout.clearance)
      }
    }
  }

  // Nor is anyone kept waiting for a bus that's neither in the way nor in the exit.
  claim every leaving, trip in result.trips {
    every other, parked in layout.buses {
      if result.blockers[leaving].has(other) {
        bars_way_out(parked, layout.buses[leaving], trip, layout.clearance)
          or stands_in_exit(parked, trip, layout.exits)
      }
    }
  }

  site = Ground(layout.shapes)
  trips = List.filled_by(layout.buses.size, i => {
    if earlier is some(known) and known.has_trip_for(layout, :departure, i) {
      known.trips[i]
    } else {
      way_out_of(layout.buses[i], site, layout.exits, layout.clearance)
    }
  })

  blockers = waits_to_leave(layout, trips)
  verdict: Verdict = match order.work_out(blockers) {
    :circles(named) => :circles(named)
    :order(turns) if trips.all(trip => trip.refusal is none) =>
      :order(long_routes_first(layout, blockers, turns))
    :order(_) => :unfinished
  }

  Review { layout, leg: :departure, trips, blockers, verdict }
}

// `usual` is the order with nothing ticked. A tick never sends a bus before one that blocks it.
fn long_routes_first(layout: Plan, blockers: [List<Int>], usual: [Int]) -> List<Int> {
  proved require blockers.size == layout.buses.size and waiting.names_only_buses(blockers)
  proved require is_workable(blockers, usual)
  proved require every circle: [Int] { not is_circle(blockers, circle) }
  claim is_workable(blockers, result) and honors_ticks(layout, blockers, usual, result)

  if not layout.buses.any(it => it.leaves_first) { return usual }
  ticked = layout.by_bay().filter(it => layout.buses[it].leaves_first)
  order.nearest_to(blockers, ticked + usual.filter(it => not layout.buses[it].leaves_first))
}

// Whatever the entrances and the ways in are, each departure path is judged the same, and so is
// each wait. Review.of_departures is proved to have just these trips and waits.
pub proof fn arrivals_change_no_departure(
  layout: Plan,
  other: Plan,
  leaving: Int,
  parked: Int,
  trip: Trip,
) {
  require have_same_departures(layout, other)
  require 0 <= leaving < layout.buses.size and 0 <= parked < layout.buses.size
  claim identical(
    way_out_of(layout.buses[leaving], Ground(layout.shapes), layout.exits, layout.clearance),
    way_out_of(other.buses[leaving], Ground(other.shapes), other.exits, other.clearance),
  )

  claim is_held_up(layout, layout.buses[leaving], trip, layout.buses[parked])
    == is_held_up(other, other.buses[leaving], trip, other.buses[parked])
}

// Once it's in, `parked` would be in the way of the bus that's `arriving`, or in its entrance.
spec fn would_shut_out(layout: Plan, parked: Bus, arriving: Bus, trip: Trip) -> Bool {
  opaque

  claim if result {
    bars_way_in(parked, arriving, trip, layout.clearance)
      or stands_in_entrance(parked, trip, layout.entrances)
  } else {
    leaves_way_in_open(parked, arriving, trip, layout.clearance)
      and leaves_entrance_open(parked, trip, layout.entrances)
  }

  does_shut_out(Parked(parked), Arriving(arriving, trip, layout.entrances), layout.clearance)
}

// Whichever buses are ticked, each path and each way in is judged the same, warnings and all, and
// so is each wait. The arrival order follows from those and the letters.
pub proof fn ticks_change_no_trip_or_wait(
  layout: Plan,
  moving: Bus,
  parked: Bus,
  ticks: (Bool, Bool),
  trip: Trip,
) {
  spec site = Ground(layout.shapes)
  spec moving_now = Bus { ..moving, leaves_first: ticks.0 }
  spec parked_now = Bus { ..parked, leaves_first: ticks.1 }
  claim identical(
    way_out_of(moving, site, layout.exits, layout.clearance),
    way_out_of(moving_now, site, layout.exits, layout.clearance),
  )

  claim identical(
    way_in_of(moving, site, layout.entrances, layout.clearance),
    way_in_of(moving_now, site, layout.entrances, layout.clearance),
  )

  claim is_held_up(layout, moving, trip, parked) == is_held_up(layout, moving_now, trip, parked_now)
  claim would_shut_out(layout, parked, moving, trip)
    == would_shut_out(layout, parked_now, moving_now, trip)
}

pub fn Review.of_arrivals(layout: Plan, earlier: Review? = none) -> Review {
  claim result.trips.size == layout.buses.size and result.blockers.size == layout.buses.size
  claim every i, trip in result.trips {
    is_way_in_for(layout.buses[i], Ground(layout.shapes), layout.entrances, layout.clearance, trip)
  }

  // A bus waits for just those whose accepted way in it would shut.
  claim every outside, parked in layout.buses {
    every other, trip in result.trips {
      result.blockers[outside].has(other)
        == (trip.refusal is none
          and other != outside
          and would_shut_out(layout, parked, layout.buses[other], trip))
    }
  }

  claim if result.verdict is :unfinished {
    any trip in result.trips { trip.refusal is not none }
  }

  // Each turn goes to the earliest bay letter that can come.
  claim if result.verdict is :order(turns) {
    every turn, arriving in turns {
      every other, parked in layout.buses {
        not (can_go(result.blockers, turns[..turn], other)
          and is_earlier_bay(parked, layout.buses[arriving]))
      }
    }
  }

  // The harm: every driver can steer the whole way in, and ends in the bus's own bay.
  claim if result.verdict is :order(_) {
    every i, trip in result.trips {
      trip.refusal is none
        and is_drivable(layout.buses[i], trip)
        and ends_in_its_bay(layout.buses[i], trip)
    }
  }

  // No bus comes after one that would shut it out.
  claim if result.verdict is :order(turns) {
    every turn, arriving in turns {
      every sooner in 0..turn {
        not would_shut_out(
          layout,
          layout.buses[turns[sooner]],
          layout.buses[arriving],
          result.trips[arriving],
        )
      }
    }
  }

  // So no driver is sent too near a bus that's already parked, or to an entrance that one is in.
  claim if result.verdict is :order(turns) {
    every turn, arriving in turns {
      every sooner in 0..turn {
        (parked, trip) = (layout.buses[turns[sooner]], result.trips[arriving])
        leaves_way_in_open(parked, layout.buses[arriving], trip, layout.clearance)
          and leaves_entrance_open(parked, trip, layout.entrances)
      }
    }
  }

  // An accepted way in keeps the clearance from every building that was drawn.
  claim every trip in result.trips {
    every shape in layout.shapes {
      if trip.refusal is none and shape.surface == :building {
        passes_clear(trip.sweep, shape.outline(), layout.clearance)
      }
    }
  }

  // Nor is anyone kept outside who'd be in neither the way nor the entrance.
  claim every outside, parked in layout.buses {
    every other, trip in result.trips {
      if result.blockers[outside].has(other) {
        bars_way_in(parked, layout.buses[other], trip, layout.clearance)
          or stands_in_entrance(parked, trip, layout.entrances)
      }
    }
  }

  site = Ground(layout.shapes)
  trips = List.filled_by(layout.buses.size, i => {
    if earlier is some(known) and known.has_trip_for(layout, :arrival, i) {
      known.trips[i]
    } else {
      way_in_of(layout.buses[i], site, layout.entrances, layout.clearance)
    }
  })

  blockers = waits_outside(layout, trips)
  verdict: Verdict = match order.work_out_by(blockers, layout.by_bay()) {
    :circles(named) => :circles(named)
    :order(turns) if trips.all(trip => trip.refusal is none) => :order(turns)
    :order(_) => :unfinished
  }

  Review { layout, leg: :arrival, trips, blockers, verdict }
}

// For each bus, the others that have to come in before it parks.
fn waits_outside(layout: Plan, trips: [Trip]) -> List<List<Int>> {
  require trips.size == layout.buses.size
  claim result.size == trips.size and waiting.names_only_buses(result)
  claim every outside, parked in layout.buses {
    every other, trip in trips {
      result[outside].has(other)
        == (trip.refusal is none
          and other != outside
          and would_shut_out(layout, parked, layout.buses[other], trip))
    }
  }

  arriving = List.filled_by(trips.size, i => Arriving(layout.buses[i], trips[i], layout.entrances))
  List.filled_by(trips.size, outside => {
    parked = Parked(layout.buses[outside])
    others_where(
      trips.size,
      outside,
      other => trips[other].refusal is none
        and does_shut_out(parked, arriving[other], layout.clearance),
    )
  })
}

// For each bus, the others that are parked in the way of its accepted path, or in its exit.
fn waits_to_leave(layout: Plan, trips: [Trip]) -> List<List<Int>> {
  require trips.size == layout.buses.size
  claim result.size == trips.size and waiting.names_only_buses(result)
  claim every leaving, trip in trips {
    every other, parked in layout.buses {
      result[leaving].has(other)
        == (trip.refusal is none
          and other != leaving
          and is_held_up(layout, layout.buses[leaving], trip, parked))
    }
  }

  parked = List.filled_by(trips.size, i => Parked(layout.buses[i]))
  List.filled_by(trips.size, own => {
    if trips[own].refusal is not none { return [] }
    leaving = Leaving(layout.buses[own], trips[own], layout.exits)
    others_where(trips.size, own, other => does_block(parked[other], leaving, layout.clearance))
  })
}

// The positions of the buses, apart from `own`, that pass a test.
fn others_where(count: Size, own: Int, passes: pure fn(Int) -> Bool) -> List<Int> {
  claim every other in result { 0 <= other < count }
  claim every other in 0..count { result.has(other) == (other != own and passes(other)) }

  var found = List<Int>()
  for other in 0..count {
    if other != own and passes(other) { found.push(other) }
  }

  found
}

fn Review.has_trip_for(self, layout: Plan, leg: Leg, position: Int) -> Bool {
  require 0 <= position < layout.buses.size
  claim result
    == (@leg == leg
      and position < @trips.size
      and identical(@layout.buses[position], layout.buses[position])
      and identical(@layout.shapes, layout.shapes)
      and identical(@layout.gates(leg), layout.gates(leg))
      and identical(@layout.clearance, layout.clearance))

  @leg == leg
    and position < @trips.size
    and is_same_bus(@layout.buses[position], layout.buses[position])
    and are_same_shapes(@layout.shapes, layout.shapes)
    and are_same_points(@layout.gates(leg), layout.gates(leg))
    and is_same_number(@layout.clearance, layout.clearance)
}

pub type Standing = free | waiting | in_circle | refused

pub fn Review.standing(self, position: Int) -> Standing {
  require 0 <= position < @trips.size
  spec is_accepted = @trips[position].refusal is none
  claim (result == :refused) == not is_accepted
  claim (result == :free) == (is_accepted and @blockers[position].is_empty())
  claim (result == :in_circle) == (is_accepted and not waiting.is_in_no_circle(@blockers, position))

  if @trips[position].refusal is not none { return :refused }
  if @verdict is :circles(named) and named.any(it => it.has(position)) { return :in_circle }
  if @blockers[position].is_empty() { :free } else { :waiting }
}

pub fn Review.buses_that_are(self, standing: Standing) -> List<Int> {
  claim every position in 0..@trips.size {
    result.has(position) == (@standing(position) == standing)
  }

  claim lists_buses_once(result, @trips.size)

  @positions().filter(it => @standing(it) == standing)
}

// Those that a bus waits for only because they're parked in its exit, or because it would be parked
// in their entrance.
pub fn Review.gate_blockers(self, position: Int) -> List<Int> {
  require 0 <= position < @trips.size

  (own, clearance) = (@layout.buses[position], @layout.clearance)
  match @leg {
    :departure => {
      leaving = Leaving(own, @trips[position], @layout.exits)
      @blockers[position].filter(
        other => not is_in_way_out(Parked(@layout.buses[other]), leaving, clearance)
      )
    }
    :arrival => {
      parked = Parked(own)
      @blockers[position].filter(other => {
        arriving = Arriving(@layout.buses[other], @trips[other], @layout.entrances)
        not is_in_way_in(parked, arriving, clearance)
      })
    }
  }
}

pub fn Review.held_up_by(self, position: Int) -> List<Int> {
  claim every other, waits_for in @blockers { result.has(other) == waits_for.has(position) }
  claim lists_buses_once(result, @trips.size)

  @positions().filter(it => @blockers[it].has(position))
}

spec fn lists_buses_once(positions: [Int], count: Int) -> Bool {
  waiting.has_no_repeats(positions) and (every position in positions { 0 <= position < count })
}

pub fn Review.positions(self) -> List<Int> { List.filled_by(@trips.size, i => Int(i)) }

// The same buses in the order that they go, if there is one.
pub fn Review.in_turn(self, positions: [Int]) -> List<Int> {
  claim every position in 0..@trips.size { result.has(position) == positions.has(position) }

  if @verdict is :order(turns) { turns.filter(it => positions.has(it)) } else { positions }
}
