// Why space_evenly takes short steps and misses no corner. Its points are evenly spaced along the
// line, so by walking.stet they're no farther apart on the ground.
part of geometry

spec fn goal_of(length: F64, n: Int, count: Int) -> F64 {
  require 0 <= n <= count <= 1_000_000

  if n == 0 { 0.0 } else if n == count { length } else { length * F64(n) / F64(count) }
}

spec fn is_stop(line: [Point], point: Point, feet: F64) -> Bool {
  any next in 1..line.size { is_at(line, point, feet, next) }
}

spec fn is_count_for(count: Int, length: F64, step: F64) -> Bool {
  1.0 <= step <= 10.0
    and 0.0 <= length <= 1e9
    and 0 <= count < 1_000_000
    and length <= (F64(count) + 0.501) * step
}

spec fn is_spaced(line: [Point], points: [Point], step: F64) -> Bool {
  can_walk(line)
    and line.size >= 2
    and is_count_for(points.size - 1, along(line, line.size - 1), step)
    and (every n, point in points {
      is_stop(line, point, goal_of(along(line, line.size - 1), n, points.size - 1))
    })
}

proof fn ends_are_stops(line: [Point]) {
  require can_walk(line), line.size >= 2

  spec length = along(line, line.size - 1)
  claim 0.0 <= length <= 1e9
    and is_stop(line, line[0], 0.0)
    and is_stop(line, line[line.size - 1], length)

  along_grows(line, 0, line.size - 1)
  ends_are_on_edge(line, 1)
  ends_are_on_edge(line, line.size - 1)
}

proof fn count_is_enough(length: F64, step: F64) {
  require 1.0 <= step <= 10.0, 0.0 <= length <= 1e9

  spec count = (length / step).round().to_int_clamped(0, 1_000_000)
  claim count == 1_000_000 or is_count_for(count, length, step)
}

proof fn goals_grow(length: F64, n: Int, count: Int) {
  require 0.0 <= length <= 1e9, 0 <= n < count <= 1_000_000
  claim 0.0 <= length * F64(n) / F64(count) <= length * F64(n + 1) / F64(count)
}

proof fn spacing_keeps_close(line: [Point], points: [Point], step: F64) {
  require is_spaced(line, points, step)
  claim takes_short_steps(points, 1.5 * step + 0.25)
  claim every corner in line { passes_by(points, corner, 0.75 * step + 0.25) }

  prove every n in 1..points.size { apart(points[n - 1], points[n]) <= 1.5 * step + 0.25 } by {
    step_is_short(line, points, step, n)
  }

  prove every corner in 0..line.size { passes_by(points, line[corner], 0.75 * step + 0.25) } by {
    corner_is_passed(line, points, step, corner)
  }
}

proof fn step_is_short(line: [Point], points: [Point], step: F64, n: Int) {
  require is_spaced(line, points, step), 1 <= n < points.size
  claim apart(points[n - 1], points[n]) <= 1.5 * step + 0.25

  (length, count) = (along(line, line.size - 1), points.size - 1)
  goals_are_close(length, n, count, step)
  stops_are_close(
    line,
    points[n - 1],
    goal_of(length, n - 1, count),
    points[n],
    goal_of(length, n, count),
    1.5 * step,
  )
}

proof fn corner_is_passed(line: [Point], points: [Point], step: F64, corner: Int) {
  require is_spaced(line, points, step), 0 <= corner < line.size
  claim passes_by(points, line[corner], 0.75 * step + 0.25)

  (length, count) = (along(line, line.size - 1), points.size - 1)
  along_grows(line, corner, line.size - 1)
  ends_are_on_edge(line, max(corner, 1))
  n = nearest_goal(along(line, corner), length, count, count, step)
  stops_are_close(
    line,
    points[n],
    goal_of(length, n, count),
    line[corner],
    along(line, corner),
    0.75 * step,
  )
}

// It looks back from the `last` goal.
spec fn nearest_goal(feet: F64, length: F64, last: Int, count: Int, step: F64) -> Int {
  opaque

  require is_count_for(count, length, step), 0 <= last <= count, 0.0 <= feet <= length
  require count == 0 or feet <= goal_of(length, last, count)
  claim 0 <= result <= count and differ_little(goal_of(length, result, count), feet, 0.75 * step)
  decreases last

  if last == 0 { return 0 }
  (before, after) = (goal_of(length, last - 1, count), goal_of(length, last, count))
  proof goals_are_close(length, last, count, step)
  if feet <= before { return nearest_goal(feet, length, last - 1, count, step) }
  proof one_is_within_half(before, feet, after, step)
  if differ_little(before, feet, 0.75 * step) { last - 1 } else { last }
}

spec fn differ_little(from: F64, to: F64, most: F64) -> Bool {
  0.0 <= from <= 2e9 and 0.0 <= to <= 2e9 and (to - from).abs() <= most + 0.02
}

proof fn one_is_within_half(before: F64, feet: F64, after: F64, step: F64) {
  require 1.0 <= step <= 10.0, differ_little(before, after, 1.5 * step), before <= feet <= after
  claim differ_little(before, feet, 0.75 * step) or differ_little(after, feet, 0.75 * step)
}

proof fn goals_are_close(length: F64, n: Int, count: Int, step: F64) {
  require is_count_for(count, length, step), 1 <= n <= count
  claim differ_little(goal_of(length, n - 1, count), goal_of(length, n, count), 1.5 * step)

  goal_is_a_multiple(length, n - 1, count)
}

proof fn goal_is_a_multiple(length: F64, n: Int, count: Int) {
  require 0.0 <= length <= 1e9, 0 <= n <= count, 1 <= count <= 1_000_000
  claim 0.0 <= goal_of(length, n, count) <= 2e9
  claim goal_of(length, n, count).is_near(F64(n) * (length / F64(count)), 1e-4)
}

proof fn stops_are_close(line: [Point], a: Point, feet_a: F64, b: Point, feet_b: F64, most: F64) {
  require line.size <= 20_000, is_stop(line, a, feet_a), is_stop(line, b, feet_b)
  require 0.0 <= most <= 20.0, differ_little(feet_a, feet_b, most)
  claim apart(a, b) <= most + 0.25

  prove every next_a in 1..line.size {
    every next_b in 1..line.size {
      if is_at(line, a, feet_a, next_a) and is_at(line, b, feet_b, next_b) {
        apart(a, b) <= most + 0.25
      }
    }
  } by {
    no_farther_than_walked(line, a, feet_a, next_a, b, feet_b, next_b)
    rounding_stays_small(apart(a, b), feet_a, feet_b, (next_b - next_a).abs() + 1, most)
  }
}

proof fn rounding_stays_small(feet: F64, from: F64, to: F64, edges: Int, most: F64) {
  require is_walk(feet, from, to, edges), 0.0 <= most <= 20.0, differ_little(from, to, most)
  claim feet <= most + 0.25
}
