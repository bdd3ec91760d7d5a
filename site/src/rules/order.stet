// Turns "who blocks whom" into an order, or into the circles that rule one out. A bus is
// its position in the plan, and `blockers[bus]` lists the buses that it has to wait for.
import ./proofs/reversing
import ./waiting {
  follows_ranking, has_no_repeats, is_chain, is_circle, is_in_no_circle, is_safe, is_workable,
  names_only_buses,
}

// In a circle each bus waits for the next, and the last waits for the first.
pub type Outcome = order(List<Int>) | circles(List<List<Int>>)

pub fn work_out(blockers: [List<Int>]) -> Outcome {
  proved require names_only_buses(blockers)
  claim if result is :order(order) { is_workable(blockers, order) }

  // If there's a circle, no order is given.
  claim if result is :order(_) {
    every circle: [Int] { not is_circle(blockers, circle) }
  }

  // An order is only ever withheld for real circles, and every bus in any circle is named.
  claim if result is :circles(named) { waiting.names_every_circle(blockers, named) }

  conclude(blockers, send_all_that_can_go(blockers))
}

// The same, but each turn goes to the first bus in `ranking` that can take it.
pub fn work_out_by(blockers: [List<Int>], ranking: [Int]) -> Outcome {
  proved require names_only_buses(blockers)
  proved require every bus in ranking { 0 <= bus < blockers.size }
  proved require every bus in 0..blockers.size { ranking.has(bus) }
  claim if result is :order(order) {
    is_workable(blockers, order) and follows_ranking(blockers, ranking, order)
  }

  claim if result is :order(_) {
    every circle: [Int] { not is_circle(blockers, circle) }
  }

  claim if result is :circles(named) { waiting.names_every_circle(blockers, named) }

  conclude(blockers, send_by_rank(blockers, ranking))
}

// The workable order that's nearest to `wished`. Its first bus goes as soon as it can, then its
// second, and so on, and each brings forward just those that it has to wait for.
pub fn nearest_to(blockers: [List<Int>], wished: [Int]) -> List<Int> {
  proved require names_only_buses(blockers)
  proved require every circle: [Int] { not is_circle(blockers, circle) }
  proved require every bus in wished { 0 <= bus < blockers.size }
  proved require every bus in 0..blockers.size { wished.has(bus) }
  claim is_workable(blockers, result) and waiting.keeps_to(blockers, wished, result)

  // The turns are given out from the last, each to the latest in `wished` that holds up nobody
  // who's left. That's a ranked order, with time running backward.
  held_up = turned_round(blockers)
  backward = send_by_rank(held_up, wished.reversed())
  prove every bus in 0..blockers.size { backward.has(bus) } by {
    reversing.none_is_left(blockers, held_up, backward, bus)
  }

  proof reversing.works_in_reverse(blockers, held_up, wished, backward)
  backward.reversed()
}

// For each bus, those that wait for it.
fn turned_round(blockers: [List<Int>]) -> List<List<Int>> {
  proved require names_only_buses(blockers)
  claim reversing.is_turned_round(blockers, result)

  var held_up = List.filled(blockers.size, List<Int>())
  for bus, waits_for in blockers {
    invariant held_up.size == blockers.size and names_only_buses(held_up)

    // It has just the waits of the buses before this one.
    invariant every one in 0..blockers.size {
      every other in 0..blockers.size {
        held_up[other].has(one) == (one < bus and blockers[one].has(other))
      }
    }

    for at, awaited in waits_for {
      invariant held_up.size == blockers.size and names_only_buses(held_up)
      invariant every one in 0..blockers.size {
        every other in 0..blockers.size {
          held_up[other].has(one)
            == if one == bus {
              waits_for[..at].has(other)
            } else {
              one < bus and blockers[one].has(other)
            }
        }
      }

      held_up[awaited].push(bus)
    }
  }

  held_up
}

// `order` has as many buses as can go.
fn conclude(blockers: [List<Int>], take order: List<Int>) -> Outcome {
  proved require names_only_buses(blockers) and has_no_repeats(order) and is_safe(blockers, order)
  proved require every bus in 0..blockers.size { not is_ready(blockers, order, bus) }
  claim match result {
    :order(turns) => identical(turns, order)
      and is_workable(blockers, turns)
      and (every circle: [Int] { not is_circle(blockers, circle) })
    :circles(named) => waiting.names_every_circle(blockers, named)
  }

  for bus in 0..blockers.size {
    if not order.has(bus) {
      spec others = range_list(0, bus) + range_list(bus + 1, blockers.size)

      // This bus is stuck, so following those that it waits for leads to a circle.
      prove every other in 0..blockers.size {
        other == bus or others[if other < bus { other } else { other - 1 }] == other
      }

      spec circle = waiting.circle_ahead(blockers, order, [bus], others)
      prove not is_in_no_circle(blockers, circle[0])
      return :circles(find_circles(blockers))
    }
  }

  prove every circle: [Int] { not is_circle(blockers, circle) } by {
    waiting.order_rules_out_circle(blockers, order, circle)
  }

  :order(order)
}

// Buses go in waves, so those that wait for nobody come first.
fn send_all_that_can_go(blockers: [List<Int>]) -> List<Int> {
  claim has_no_repeats(result) and is_safe(blockers, result)
  claim every bus in 0..blockers.size { not is_ready(blockers, result, bus) }

  var order = List<Int>()
  loop {
    // Each wave has only buses whose blockers went in an earlier one.
    invariant has_no_repeats(order) and is_safe(blockers, order)

    wave = next_wave(blockers, order)
    if wave.is_empty() { return order }
    order.extend(wave)
  }
}

fn send_by_rank(blockers: [List<Int>], ranking: [Int]) -> List<Int> {
  proved require every bus in ranking { 0 <= bus < blockers.size }
  claim has_no_repeats(result) and is_safe(blockers, result)
  claim follows_ranking(blockers, ranking, result)
  claim every bus in ranking { not is_ready(blockers, result, bus) }

  // Every bus is asked about at each turn, and a Set answers sooner than the order could.
  var order = List<Int>(), gone = Set<Int>()
  loop {
    invariant has_no_repeats(order) and is_safe(blockers, order)
    invariant follows_ranking(blockers, ranking, order)
    invariant every bus: Int { gone.has(bus) == order.has(bus) }

    rank = ranking.find_where(bus => not gone.has(bus) and blockers[bus].all(it => gone.has(it)))
      else return order
    order.push(ranking[rank])
    gone.add(ranking[rank])
  }
}

fn next_wave(blockers: [List<Int>], gone: [Int]) -> List<Int> {
  claim has_no_repeats(result)
  claim every bus in result { 0 <= bus < blockers.size and is_ready(blockers, gone, bus) }
  claim every bus in 0..blockers.size { result.has(bus) or not is_ready(blockers, gone, bus) }

  var wave = List<Int>()
  for bus in 0..blockers.size {
    if is_ready(blockers, gone, bus) { wave.push(bus) }
  }

  wave
}

fn is_ready(blockers: [List<Int>], gone: [Int], bus: Int) -> Bool {
  require 0 <= bus < blockers.size

  not gone.has(bus) and blockers[bus].all(other => gone.has(other))
}

// Finds enough circles to name every bus that's in one. A bus that's only stuck behind a circle
// isn't named.
fn find_circles(blockers: [List<Int>]) -> List<List<Int>> {
  proved require names_only_buses(blockers)
  claim every circle in result { is_circle(blockers, circle) }
  claim every bus in 0..blockers.size {
    is_in_no_circle(blockers, bus) or (any circle in result { circle.has(bus) })
  }

  var circles = List<List<Int>>()
  for bus in 0..blockers.size {
    if circles.any(circle => circle.has(bus)) { continue }
    if shortest_circle(blockers, bus) is some(circle) { circles.push(circle) }
  }

  circles
}

// A breadth-first search. `chains[i]` is how `start` comes to wait for `reached[i]`.
fn shortest_circle(blockers: [List<Int>], start: Int) -> List<Int>? {
  proved require names_only_buses(blockers) and 0 <= start < blockers.size
  claim if result is some(circle) { is_circle(blockers, circle) and circle.has(start) }
  claim if result is none { is_in_no_circle(blockers, start) }

  var reached: List<Int> = [start]
  var chains: List<List<Int>> = [[start]]
  var done = 0
  while done < reached.size {
    invariant are_chains_from(start, blockers, chains, reached) and reached.has(start)
    invariant 0 <= done <= reached.size
    invariant every i in 0..done {
      waiting.leads_only_into(blockers, reached[i], reached, start)
    }

    waits_for = blockers[reached[done]]
    if waits_for.has(start) { return chains[done] }
    spec before = reached
    for at, other in waits_for {
      invariant are_chains_from(start, blockers, chains, reached)
      invariant before.size <= reached.size and reached[..before.size] == before
      invariant every i in 0..at { reached.has(waits_for[i]) }

      if reached.has(other) { continue }
      reached.push(other)
      chains.push(chains[done] + [other])
    }

    done += 1
  }

  prove every circle: [Int] { not (is_circle(blockers, circle) and circle.has(start)) } by {
    waiting.no_way_back(blockers, reached, start, circle)
  }

  none
}

spec fn are_chains_from(
  start: Int,
  blockers: [List<Int>],
  chains: [List<Int>],
  ends: [Int],
) -> Bool {
  chains.size == ends.size
    and (every i in 0..ends.size {
      is_chain(blockers, chains[i])
        and chains[i][0] == start
        and chains[i][chains[i].size - 1] == ends[i]
    })
}
