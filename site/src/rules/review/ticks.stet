// Leaves first: how ticks change the departure order, and that they change nothing else.
part of review

// `usual` is the order with nothing ticked. A tick never sends a bus before one that blocks it.
fn long_routes_first(layout: Plan, blockers: [List<Int>], usual: [Int]) -> List<Int> {
  proved require blockers.size == layout.buses.size and waiting.names_only_buses(blockers)
  proved require is_workable(blockers, usual)
  proved require every circle: [Int] { not is_circle(blockers, circle) }
  claim is_workable(blockers, result) and honors_ticks(layout, blockers, usual, result)

  if not layout.buses.any(it => it.leaves_first) { return usual }
  ticked = layout.by_bay().filter(it => layout.buses[it].leaves_first)
  order.nearest_to(blockers, ticked + usual.filter(it => not layout.buses[it].leaves_first))
}

// Ticked buses go first, by bay letter, and the others follow in their `usual` order.
spec fn should_go_before(layout: Plan, usual: [Int], one: Int, other: Int) -> Bool {
  (first, second) = (layout.buses[one], layout.buses[other])
  if second.leaves_first {
    first.leaves_first and not is_earlier_bay(second, first)
  } else {
    first.leaves_first or waiting.is_listed_before(usual, one, other)
  }
}

// A bus only goes before one that it should follow if that one, or a bus between them, waits for
// it. Just one workable order is like that.
spec fn honors_ticks(layout: Plan, blockers: [List<Int>], usual: [Int], turns: [Int]) -> Bool {
  (layout.buses.any(it => it.leaves_first) or turns == usual)
    and (every later in 0..turns.size {
      every sooner in 0..later {
        should_go_before(layout, usual, turns[sooner], turns[later])
          or waiting.is_needed_by(blockers, turns, sooner, later)
      }
    })
}

// Whichever buses are ticked, each path and each way in is judged the same, warnings and all, and
// so is each wait. The arrival order follows from those and the letters.
pub proof fn ticks_change_no_trip_or_wait(
  layout: Plan,
  moving: Bus,
  parked: Bus,
  ticks: (Bool, Bool),
  trip: Trip,
) {
  spec site = Ground(layout.shapes)
  spec moving_now = Bus { ..moving, leaves_first: ticks.0 }
  spec parked_now = Bus { ..parked, leaves_first: ticks.1 }
  claim identical(
    way_out_of(moving, site, layout.exits, layout.clearance),
    way_out_of(moving_now, site, layout.exits, layout.clearance),
  )

  claim identical(
    way_in_of(moving, site, layout.entrances, layout.clearance),
    way_in_of(moving_now, site, layout.entrances, layout.clearance),
  )

  claim is_held_up(layout, moving, trip, parked) == is_held_up(layout, moving_now, trip, parked_now)
  claim would_shut_out(layout, parked, moving, trip)
    == would_shut_out(layout, parked_now, moving_now, trip)
}
