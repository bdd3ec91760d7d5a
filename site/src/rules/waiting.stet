// What a workable order and a circle are, and why a plan always has exactly one of the two. Only
// the prover reads this file. `blockers[bus]` lists the buses that `bus` has to wait for.

pub spec fn names_only_buses(blockers: [List<Int>]) -> Bool {
  every bus in 0..blockers.size {
    every other in blockers[bus] { 0 <= other < blockers.size }
  }
}

pub spec fn has_no_repeats(buses: [Int]) -> Bool {
  every later in 0..buses.size {
    every earlier in 0..later { buses[earlier] != buses[later] }
  }
}

// No bus in this list is sent while one that blocks it is still parked.
pub spec fn is_safe(blockers: [List<Int>], order: [Int]) -> Bool {
  every turn in 0..order.size {
    0 <= order[turn] < blockers.size
      and (every other in blockers[order[turn]] { order[..turn].has(other) })
  }
}

// The order lists each bus once, after every bus that blocks it.
pub spec fn is_workable(blockers: [List<Int>], order: [Int]) -> Bool {
  (every bus in 0..blockers.size { order.has(bus) })
    and has_no_repeats(order)
    and is_safe(blockers, order)
}

// The bus hasn't gone, and all that it waits for have.
pub spec fn can_go(blockers: [List<Int>], gone: [Int], bus: Int) -> Bool {
  0 <= bus < blockers.size
    and not gone.has(bus)
    and (every other in blockers[bus] { gone.has(other) })
}

// No bus takes a turn that one who's ahead of it in `ranking` could have had.
pub spec fn follows_ranking(blockers: [List<Int>], ranking: [Int], order: [Int]) -> Bool {
  every turn in 0..order.size {
    every rank in 0..ranking.size {
      if can_go(blockers, order[..turn], ranking[rank]) { ranking[..rank + 1].has(order[turn]) }
    }
  }
}

pub spec fn is_listed_before(buses: [Int], one: Int, other: Int) -> Bool {
  any later in 0..buses.size {
    any sooner in 0..later { buses[sooner] == one and buses[later] == other }
  }
}

// The bus whose turn is `sooner` can't be put off until after the turn that's `later`, since some
// bus up to that one waits for it.
pub spec fn is_needed_by(blockers: [List<Int>], order: [Int], sooner: Int, later: Int) -> Bool {
  any turn in sooner + 1..later + 1 { blockers[order[turn]].has(order[sooner]) }
}

// Two buses only go the other way round from `wished` if they have to.
pub spec fn keeps_to(blockers: [List<Int>], wished: [Int], order: [Int]) -> Bool {
  every later in 0..order.size {
    every sooner in 0..later {
      is_listed_before(wished, order[sooner], order[later])
        or is_needed_by(blockers, order, sooner, later)
    }
  }
}

// Each bus waits for the next.
pub spec fn is_chain(blockers: [List<Int>], chain: [Int]) -> Bool {
  chain.size > 0
    and (every i in 0..chain.size { 0 <= chain[i] < blockers.size })
    and (every i in 1..chain.size { blockers[chain[i - 1]].has(chain[i]) })
}

pub spec fn is_circle(blockers: [List<Int>], circle: [Int]) -> Bool {
  is_chain(blockers, circle) and blockers[circle[circle.size - 1]].has(circle[0])
}

pub spec fn is_in_no_circle(blockers: [List<Int>], bus: Int) -> Bool {
  every circle: [Int] { not (is_circle(blockers, circle) and circle.has(bus)) }
}

pub spec fn names_every_circle(blockers: [List<Int>], named: [List<Int>]) -> Bool {
  named.size > 0
    and (every circle in named { is_circle(blockers, circle) })
    and (every bus in 0..blockers.size {
      is_in_no_circle(blockers, bus) or (any circle in named { circle.has(bus) })
    })
}

// No bus in a circle can be the first of them to leave.
pub proof fn order_rules_out_circle(blockers: [List<Int>], order: [Int], circle: [Int]) {
  require is_workable(blockers, order)
  claim not is_circle(blockers, circle)

  if is_circle(blockers, circle) { circle_stays_parked(blockers, order, circle, order.size) }
}

proof fn circle_stays_parked(blockers: [List<Int>], order: [Int], circle: [Int], turns: Int) {
  require is_safe(blockers, order) and is_circle(blockers, circle) and 0 <= turns <= order.size
  claim every i in 0..circle.size { not order[..turns].has(circle[i]) }

  if turns == 0 { return }
  circle_stays_parked(blockers, order, circle, turns - 1)

  // None of them can take this turn either, since the next one in the circle is still parked.
  prove every i in 0..circle.size { order[turns - 1] != circle[i] }
}

// If `reached` has everything that `start` waits for, however indirectly, and none of those waits
// for `start`, then no circle goes through it.
pub proof fn no_way_back(blockers: [List<Int>], reached: [Int], start: Int, circle: [Int]) {
  require reached.has(start)
  require every bus in reached { leads_only_into(blockers, bus, reached, start) }
  claim not (is_circle(blockers, circle) and circle.has(start))

  if is_circle(blockers, circle) and circle.find(start) is some(at) {
    prove every i in at..circle.size { reached.has(circle[i]) }
    prove every i in 0..circle.size { reached.has(circle[i]) and circle[i] != start }
  }
}

pub spec fn leads_only_into(blockers: [List<Int>], bus: Int, reached: [Int], start: Int) -> Bool {
  0 <= bus < blockers.size
    and (every other in blockers[bus] { reached.has(other) and other != start })
}

// Every bus that hasn't gone waits for another that hasn't.
pub spec fn is_stuck(blockers: [List<Int>], gone: [Int]) -> Bool {
  every bus in 0..blockers.size {
    gone.has(bus) or (any other in blockers[bus] { not gone.has(other) })
  }
}

// Following stuck buses from one to the next has to come back to one of them.
pub spec fn circle_ahead(blockers: [List<Int>], gone: [Int], chain: [Int], unseen: [Int]) -> [Int] {
  require names_only_buses(blockers) and is_stuck(blockers, gone)
  require is_chain(blockers, chain) and not gone.has(chain[chain.size - 1])
  require every bus in 0..blockers.size { chain.has(bus) or unseen.has(bus) }
  claim is_circle(blockers, result) and result.size <= chain.size + unseen.size
  decreases unseen.size

  next = blockers[chain[chain.size - 1]].first_where(other => not gone.has(other)) else return []
  prove 0 <= next < blockers.size
  if chain.find(next) is some(at) { return chain[at..] }
  prove not chain.has(next)
  prove unseen.has(next)
  place = unseen.find(next) else return []
  circle_ahead(blockers, gone, chain + [next], unseen[..place] + unseen[place + 1..])
}
