import ./review { Review }

test "the crowded loop has an order, and keeps every wheel on the driveway" {
  found = Review.of_departures(crowded_loop())
  expect found.verdict is :order(turns) and turns.size == 14
  expect found.buses_that_are(:free) == [0, 1, 2, 8]
  hazards = found.trips.flat_map(it => it.hazards)
  expect hazards.size == 2 and hazards.all(it => it.danger is :tail_over_sidewalk(_))
}

test "nobody waits in the angled bays" {
  found = Review.of_departures(angled_bays())
  expect found.buses_that_are(:free).size == 10
  expect found.trips.flat_map(it => it.hazards) == []
}

expect Review.of_departures(gridlock()).verdict == :circles([[0, 1, 2, 3]])

test "the examples' orders" {
  expect Review.of_departures(crowded_loop()).verdict
    == :order([0, 1, 2, 8, 3, 9, 4, 10, 5, 11, 12, 6, 13, 7])
  expect Review.of_departures(angled_bays()).verdict == :order([0, 1, 2, 3, 4, 5, 6, 7, 8, 9])
}

test "the crowded loop fills from the far end of the curb, and then of the passing lane" {
  found = Review.of_arrivals(crowded_loop())
  expect found.verdict == :order(List.filled_by(14, i => Int(i)))
  expect found.positions().filter(it => not found.trips[it].hazards.is_empty()) == [1, 4, 5]
}

expect [angled_bays(), gridlock(), Plan.empty()].all(it => it.entrances.is_empty())
