// What the lists, the map and the printout ask of a review, for either leg.
part of review

pub type Standing = free | waiting | in_circle | refused

pub fn Review.standing(self, position: Int) -> Standing {
  require 0 <= position < @trips.size
  spec is_accepted = @trips[position].refusal is none
  claim (result == :refused) == not is_accepted
  claim (result == :free) == (is_accepted and @blockers[position].is_empty())
  claim (result == :in_circle) == (is_accepted and not waiting.is_in_no_circle(@blockers, position))

  if @trips[position].refusal is not none { return :refused }
  if @verdict is :circles(named) and named.any(it => it.has(position)) { return :in_circle }
  if @blockers[position].is_empty() { :free } else { :waiting }
}

pub fn Review.buses_that_are(self, standing: Standing) -> List<Int> {
  claim every position in 0..@trips.size {
    result.has(position) == (@standing(position) == standing)
  }

  claim lists_buses_once(result, @trips.size)

  @positions().filter(it => @standing(it) == standing)
}

// Those that a bus waits for only because they're parked in its exit, or because it would be parked
// in their entrance.
pub fn Review.gate_blockers(self, position: Int) -> List<Int> {
  require 0 <= position < @trips.size

  (own, clearance) = (@layout.buses[position], @layout.clearance)
  match @leg {
    :departure => {
      leaving = Leaving(own, @trips[position], @layout.exits)
      @blockers[position].filter(
        other => not is_in_way_out(Parked(@layout.buses[other]), leaving, clearance)
      )
    }
    :arrival => {
      parked = Parked(own)
      @blockers[position].filter(other => {
        arriving = Arriving(@layout.buses[other], @trips[other], @layout.entrances)
        not is_in_way_in(parked, arriving, clearance)
      })
    }
  }
}

pub fn Review.held_up_by(self, position: Int) -> List<Int> {
  claim every other, waits_for in @blockers { result.has(other) == waits_for.has(position) }
  claim lists_buses_once(result, @trips.size)

  @positions().filter(it => @blockers[it].has(position))
}

spec fn lists_buses_once(positions: [Int], count: Int) -> Bool {
  waiting.has_no_repeats(positions) and (every position in positions { 0 <= position < count })
}

pub fn Review.positions(self) -> List<Int> { List.filled_by(@trips.size, i => Int(i)) }

// The same buses in the order that they go, if there is one.
pub fn Review.in_turn(self, positions: [Int]) -> List<Int> {
  claim every position in 0..@trips.size { result.has(position) == positions.has(position) }

  if @verdict is :order(turns) { turns.filter(it => positions.has(it)) } else { positions }
}
