// Why an order can be worked out from its last turn to its first, with the waits turned round.
import ../waiting {
  can_go, circle_ahead, follows_ranking, is_circle, is_listed_before, is_needed_by, is_safe,
  is_stuck, is_workable, keeps_to, names_only_buses,
}

// `held_up[bus]` lists the buses that wait for `bus`.
pub spec fn is_turned_round(blockers: [List<Int>], held_up: [List<Int>]) -> Bool {
  held_up.size == blockers.size
    and names_only_buses(blockers)
    and names_only_buses(held_up)
    and (every bus in 0..blockers.size {
      every other in 0..blockers.size { held_up[other].has(bus) == blockers[bus].has(other) }
    })
}

// With the waits turned round there's still no circle, so no bus is stuck.
pub proof fn none_is_left(blockers: [List<Int>], held_up: [List<Int>], gone: [Int], bus: Int) {
  require is_turned_round(blockers, held_up) and is_stuck(held_up, gone)
  require every circle: [Int] { not is_circle(blockers, circle) }
  require 0 <= bus < blockers.size
  claim gone.has(bus)

  if not gone.has(bus) {
    others = range_list(0, bus) + range_list(bus + 1, blockers.size)
    prove every other in 0..blockers.size {
      other == bus or others[if other < bus { other } else { other - 1 }] == other
    }

    circle = circle_ahead(held_up, gone, [bus], others)
    circle_turns_round(blockers, held_up, circle)
  }
}

proof fn circle_turns_round(blockers: [List<Int>], held_up: [List<Int>], circle: [Int]) {
  require is_turned_round(blockers, held_up) and is_circle(held_up, circle)
  claim is_circle(blockers, circle.reversed())
}

// An order that's ranked for the waits turned round is, in reverse, the nearest to `wished`.
pub proof fn works_in_reverse(
  blockers: [List<Int>],
  held_up: [List<Int>],
  wished: [Int],
  backward: [Int],
) {
  require is_turned_round(blockers, held_up) and is_workable(held_up, backward)
  require follows_ranking(held_up, wished.reversed(), backward)
  require every bus in 0..blockers.size { wished.has(bus) }
  claim is_workable(blockers, backward.reversed())
  claim keeps_to(blockers, wished, backward.reversed())

  order = backward.reversed()
  prove every turn in 0..order.size {
    every other in blockers[order[turn]] { order[..turn].has(other) }
  } by {
    goes_after_its_blocker(blockers, held_up, backward, turn, other)
  }

  prove every later in 0..order.size {
    every sooner in 0..later {
      is_listed_before(wished, order[sooner], order[later])
        or is_needed_by(blockers, order, sooner, later)
    }
  } by {
    (turn, bus) = (order.size - 1 - later, order[sooner])
    if held_up[bus].first_where(it => not backward[..turn].has(it)) is some(other) {
      is_needed_for(blockers, held_up, backward, sooner, later, other)
    } else {
      was_outranked(held_up, wished, backward, turn, bus)
    }
  }
}

proof fn goes_after_its_blocker(
  blockers: [List<Int>],
  held_up: [List<Int>],
  backward: [Int],
  turn: Int,
  other: Int,
) {
  require is_turned_round(blockers, held_up) and is_workable(held_up, backward)
  require 0 <= turn < backward.size and blockers[backward.reversed()[turn]].has(other)
  claim backward.reversed()[..turn].has(other)

  last = backward.size - 1
  prove held_up[other].has(backward[last - turn]) and backward.has(other)
}

// `other` waits for the bus whose turn is `sooner`, and goes no later than `later`.
proof fn is_needed_for(
  blockers: [List<Int>],
  held_up: [List<Int>],
  backward: [Int],
  sooner: Int,
  later: Int,
  other: Int,
) {
  require is_turned_round(blockers, held_up) and is_safe(held_up, backward)
  require 0 <= sooner < later < backward.size and held_up[backward.reversed()[sooner]].has(other)
  require not backward[..backward.size - 1 - later].has(other)
  claim is_needed_by(blockers, backward.reversed(), sooner, later)
}

proof fn was_outranked(held_up: [List<Int>], wished: [Int], backward: [Int], turn: Int, bus: Int) {
  require follows_ranking(held_up, wished.reversed(), backward) and wished.has(bus)
  require 0 <= turn < backward.size and backward[turn] != bus
  require can_go(held_up, backward[..turn], bus)
  claim is_listed_before(wished, bus, backward[turn])
}
