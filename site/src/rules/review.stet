// Checks a whole plan: which paths are accepted, who blocks whom, and in what order buses can go.
// One review is of the departures, and another is of the arrivals. The claims on the type Review
// hold for both, and begin with the three rules of SPEC.md. Each part claims what's special to it.
import ./blocks {
  Leaving, bars_way_out, does_block, is_in_way_out, leaves_exit_open, leaves_way_out_open,
  stands_in_exit,
}
import ./ground { Ground, Spot }
import ./order
import ./parking { Parked }
import ./plan { Bus, Leg, Plan, have_same_departures, is_earlier_bay }
import ./sameness { are_same_points, are_same_shapes, is_same_bus, is_same_number }
import ./shutting_out {
  Arriving, bars_way_in, does_shut_out, is_in_way_in, leaves_entrance_open, leaves_way_in_open,
  stands_in_entrance,
}
import ./sweep { passes_clear }
import ./trip { Trip, is_drivable }
import ./waiting { can_go, is_circle, is_workable }
import ./way_in { ends_in_its_bay, is_judged_fairly_in, is_traced_in, way_in_of }
import ./way_out { is_judged_fairly_out, is_traced_out, way_out_of }

part review/departures
part review/arrivals
part review/ticks
part review/questions

// A plan is `unfinished` while some bus has no accepted path.
pub type Verdict = order(List<Int>) | circles(List<List<Int>>) | unfinished

// `trips` and `blockers` have an item for each of the plan's buses. A bus's blockers are those
// that it waits for.
pub type Review {
  layout: Plan,
  pub readonly leg: Leg,
  pub readonly trips: List<Trip>,
  pub readonly blockers: List<List<Int>>,
  pub readonly verdict: Verdict,
}
  claim @trips.size == @layout.buses.size and @blockers.size == @trips.size

  // 1. No accepted path turns tighter than its bus can.
  claim every i, trip in @trips {
    if trip.refusal is none { is_drivable(@layout.buses[i], trip) }
  }

  // 2. The order lists each bus once, after every bus that blocks it.
  claim if @verdict is :order(turns) { is_workable(@blockers, turns) }

  // 3. If buses block one another in a circle, they are named and no order is given.
  claim match @verdict {
    :circles(named) => waiting.names_every_circle(@blockers, named)
    else => every circle: [Int] { not is_circle(@blockers, circle) }
  }

  // Each trip is the one for its bus, so a later review can reuse it.
  claim every i, trip in @trips {
    match @leg {
      :departure => is_way_out_for(
        @layout.buses[i],
        Ground(@layout.shapes),
        @layout.exits,
        @layout.clearance,
        trip,
      )
      :arrival => is_way_in_for(
        @layout.buses[i],
        Ground(@layout.shapes),
        @layout.entrances,
        @layout.clearance,
        trip,
      )
    }
  }

// The positions of the buses, apart from `own`, that pass a test.
fn others_where(count: Size, own: Int, passes: pure fn(Int) -> Bool) -> List<Int> {
  claim every other in result { 0 <= other < count }
  claim every other in 0..count { result.has(other) == (other != own and passes(other)) }

  var found = List<Int>()
  for other in 0..count {
    invariant every it in found { 0 <= it < other }
    invariant every done in 0..other { found.has(done) == (done != own and passes(done)) }

    if other != own and passes(other) { found.push(other) }
  }

  found
}

fn Review.has_trip_for(self, layout: Plan, leg: Leg, position: Int) -> Bool {
  require 0 <= position < layout.buses.size
  claim result
    == (@leg == leg
      and position < @trips.size
      and identical(@layout.buses[position], layout.buses[position])
      and identical(@layout.shapes, layout.shapes)
      and identical(@layout.gates(leg), layout.gates(leg))
      and identical(@layout.clearance, layout.clearance))

  @leg == leg
    and position < @trips.size
    and is_same_bus(@layout.buses[position], layout.buses[position])
    and are_same_shapes(@layout.shapes, layout.shapes)
    and are_same_points(@layout.gates(leg), layout.gates(leg))
    and is_same_number(@layout.clearance, layout.clearance)
}
