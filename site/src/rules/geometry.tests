fn box(left: F64, top: F64, right: F64, bottom: F64) -> Outline {
  Outline([Point(left, top), Point(right, top), Point(right, bottom), Point(left, bottom)])
}

expect shortest_turn(350.0.to_radians()).to_degrees().is_near(-10.0, 1e-9)

test "the notch of an L is outside it" {
  corners = [(0.0, 0.0), (4.0, 0.0), (4.0, 6.0), (10.0, 6.0), (10.0, 10.0), (0.0, 10.0)]
  shape = Outline(corners.map(((x, y)) => Point(x, y)))
  expect shape.has(Point(2.0, 6.0)) and shape.has(Point(9.0, 7.0))
  expect not shape.has(Point(7.0, 3.0))
  expect shape.distance_to_edge(Point(7.0, 7.0)) == 1.0
}

test "the gap between two corners is measured on the diagonal" {
  (a, b) = (box(0.0, 0.0, 10.0, 10.0), box(13.0, 14.0, 20.0, 20.0))
  expect a.comes_within(b, 5.1) and not a.comes_within(b, 4.9)
}

test "outlines meet if they cross or if one is inside the other" {
  expect box(0.0, 4.0, 10.0, 6.0).comes_within(box(4.0, 0.0, 6.0, 10.0), 0.01)
  (large, small) = (box(0.0, 0.0, 10.0, 10.0), box(4.0, 4.0, 6.0, 6.0))
  expect large.comes_within(small, 0.01) and small.comes_within(large, 0.01)
}

test "even steps go round a corner and over a repeated point" {
  line = [Point(0.0, 0.0), Point(3.0, 0.0), Point(3.0, 0.0), Point(3.0, 3.0)]
  expect space_evenly(line, 2.0) == [line[0], Point(2.0, 0.0), Point(3.0, 1.0), line[3]]
  expect space_evenly(line[1..3], 2.0) == [line[1]]
}

test "a point's distance from a line is to its side, or to the nearer end" {
  line = Segment { from: Point(0.0, 0.0), to: Point(8.0, 6.0) }
  points = [Point(1.0, 7.0), Point(-5.0, -12.0), Point(16.0, 21.0)]
  expect points.map(it => line.distance_to(it)) == [5.0, 13.0, 17.0]
  expect Segment { from: line.to, to: line.to }.distance_to(line.from) == 10.0
}

test "lines that cross, touch or overlap have no gap, and ones that only point at each other do" {
  line = Segment { from: Point(0.0, 0.0), to: Point(10.0, 0.0) }
  (from, to, gap) = each(
    (Point(5.0, -5.0), Point(5.0, 5.0), 0.0),
    (Point(5.0, 0.0), Point(5.0, 5.0), 0.0),
    (Point(5.0, 0.0), Point(20.0, 0.0), 0.0),
    (Point(12.0, 0.0), Point(20.0, 0.0), 2.0),
    (Point(13.0, -5.0), Point(13.0, 5.0), 3.0),
    (Point(5.0, 4.0), Point(5.0, 9.0), 4.0),
  )
  other = Segment { from, to }
  expect line.gap_to(other) == gap and other.gap_to(line) == gap
}

type Few = Int where 0 <= it <= 12
type Triangle = [(Few, Few); 3]

// Twice the area of a triangle, which is positive if it goes clockwise.
fn turning(a: (Int, Int), b: (Int, Int), c: (Int, Int)) -> Int {
  (b.0 - a.0) * (c.1 - a.1) - (b.1 - a.1) * (c.0 - a.0)
}

// Two convex shapes are as far apart as their shadows are, in the direction where that's greatest.
fn widest_shadow_gap(one: [Point], other: [Point]) -> F64 {
  var widest = 0.0
  for tenth in 0..3600 {
    (across, down) =
      ((F64(tenth) / 10.0).to_radians().cos(), (F64(tenth) / 10.0).to_radians().sin())
    start = other.map(it => it.x * across + it.y * down).min() else panic("no corners")
    end = one.map(it => it.x * across + it.y * down).max() else panic("no corners")
    widest = max(widest, start - end)
  }

  widest
}

test "two triangles come within just the gap between their shadows" (
  one: Triangle,
  other: Triangle,
  east: Few,
  south: Few,
) {
  a = Outline(one.map(((x, y)) => Point(F64(x), F64(y))))
  b = Outline(other.map(((x, y)) => Point(F64(x + east), F64(y + south))))
  gap = widest_shadow_gap(a.corners, b.corners)
  expect a.comes_within(b, gap + 0.03) and b.comes_within(a, gap + 0.03)
  if gap > 0.001 {
    expect not a.comes_within(b, gap - 0.001) and not b.comes_within(a, gap - 0.001)
  }
}

test "a triangle has the points that are on the same side of all its edges" (corners: Triangle) {
  shape = Outline(corners.map(((x, y)) => Point(F64(x), F64(y))))
  for x in -1..=13 {
    for y in -1..=13 {
      sides = [0, 1, 2].map(i => turning(corners[i], corners[(i + 1) % 3], (x, y)))
      if sides.has(0) { continue }
      expect shape.has(Point(F64(x), F64(y)))
        == (sides.all(it => it > 0) or sides.all(it => it < 0))
    }
  }
}
