expect work_out([]) == :order([])

test "buses that wait for nobody go first" {
  expect work_out([[], [0], [1, 3], []]) == :order([0, 3, 1, 2])
}

test "a circle is named without the bus that's stuck behind it" {
  expect work_out([[1], [2], [3], [1], []]) == :circles([[1, 2, 3]])
}

test "two circles that share a bus are both named" {
  expect work_out([[1], [0, 2], [1]]) == :circles([[0, 1], [2, 1]])
}

type OneOfSix = Int where 0 <= it < 6

test "the buses named are those that end up waiting for themselves" (
  pairs: List<(OneOfSix, OneOfSix)>,
) {
  var blockers = List.filled(6, List<Int>())
  var waits = List.filled(6, List.filled(6, false))
  for (bus, other) in pairs {
    blockers[bus].push(other)
    waits[bus][other] = true
  }

  for via in 0..6 {
    for bus in 0..6 {
      for other in 0..6 {
        if waits[bus][via] and waits[via][other] { waits[bus][other] = true }
      }
    }
  }

  named = match work_out(blockers) {
    :order(_) => List<Int>()
    :circles(circles) => {
      expect circles.all(circle => Set.of(circle).size == circle.size)
      circles.flat_map(circle => circle)
    }
  }

  for bus in 0..6 { expect named.has(bus) == waits[bus][bus] }
}

test "by rank, a bus goes as soon as it's the first that can, and doesn't wait for a wave" {
  expect work_out_by([[], [0], [1, 3], []], [0, 1, 2, 3]) == :order([0, 1, 3, 2])
  expect work_out_by([[], [0], [1, 3], []], [2, 3, 1, 0]) == :order([3, 0, 1, 2])
  expect work_out_by([[1], [2], [3], [1], []], [4, 3, 2, 1, 0]) == :circles([[1, 2, 3]])
}

expect nearest_to([], []) == []

// `bus` and all that it waits for, however indirectly.
fn needed_by(blockers: [List<Int>], bus: Int) -> List<Int> {
  [bus] + blockers[bus].flat_map(it => needed_by(blockers, it))
}

// The first that's wished for goes straight after those that it needs, and then the rest go.
fn plainly_nearest(blockers: [List<Int>], wished: [Int]) -> List<Int> {
  first = wished.first() else return []
  needed = needed_by(blockers, first)
  plainly_nearest(blockers, wished[1..].filter(it => needed.has(it)))
    + [first]
    + plainly_nearest(blockers, wished[1..].filter(it => not needed.has(it)))
}

test "each bus goes as soon as it can without delaying one that's wished to go before it" (
  pairs: List<(OneOfSix, OneOfSix)>,
  ranks: [u8; 6],
) {
  // A bus only waits for lower numbers, so there's no circle.
  var blockers = List.filled(6, List<Int>())
  for (bus, other) in pairs {
    if other < bus and not blockers[bus].has(other) { blockers[bus].push(other) }
  }

  wished = List.filled_by(6, i => Int(i)).sorted_by(it => ranks[it])
  expect nearest_to(blockers, wished) == plainly_nearest(blockers, wished)
}
