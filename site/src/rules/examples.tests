import ./review { Review }

test "the crowded loop has an order, and keeps every wheel on the driveway" {
  found = Review.of(crowded_loop())
  expect found.verdict is :order(turns) and turns.size == 14
  expect found.buses_that_are(:free) == [0, 1, 2, 8]
  hazards = found.trips.flat_map(it => it.hazards)
  expect hazards.size == 2 and hazards.all(it => it.danger is :tail_over_sidewalk(_))
}

test "nobody waits in the angled bays" {
  found = Review.of(angled_bays())
  expect found.buses_that_are(:free).size == 10
  expect found.trips.flat_map(it => it.hazards) == []
}

expect Review.of(gridlock()).verdict == :circles([[0, 1, 2, 3]])
