// A path is a few waypoints for the front axle. This file joins them into a smooth track, and finds
// waypoints for a line that was drawn by hand. Only Route.accept says whether a path can be driven.
import ./bus { Build, Pose }
import ./distance { Share, is_in_reach, passes_by, takes_short_steps }
import ./geometry { Point, Segment, shortest_turn, space_evenly }
import ./route { Route, step_length }

part proofs/curve

// How far along a drawn line the driver looks, in feet. It smooths out an unsteady hand.
pub const look_ahead = 7.0

// The driver stays a little outside the tightest turn, which leaves room for smoothing.
pub const spare_radius = 1.2

// How far the smooth track may stray from where the driver went, in feet.
const most_stray = 0.5

// The track starts at the front axle and ends at the last waypoint. On the way it passes every
// waypoint, in steps that are too short to hide a turn. A track of one point is no path at all.
pub spec fn is_track_of(build: Build, start: Pose, waypoints: [Point], points: [Point]) -> Bool {
  opaque

  axle = Point {
    x: start.at.x + start.heading.cos() * build.wheelbase,
    y: start.at.y + start.heading.sin() * build.wheelbase,
  }

  is_track_from(axle, waypoints, points)
}

pub spec fn is_track_from(axle: Point, waypoints: [Point], points: [Point]) -> Bool {
  opaque

  points.size > 0
    and identical(points[0], axle)
    and (points.size == 1
      or (waypoints.size > 0 and identical(points[points.size - 1], waypoints[waypoints.size - 1])))
    and (if is_ordinary(axle, waypoints) and points.size <= 1_000_000 {
      takes_short_steps(points, 2.5)
        and (every waypoint in waypoints { passes_by(points, waypoint, 1.375) })
    })
}

// Rounding adds up along a path, so distances are only claimed for one of these.
spec fn is_ordinary(axle: Point, waypoints: [Point]) -> Bool {
  is_near_site(axle)
    and waypoints.size <= 300
    and (every waypoint in waypoints { is_near_site(waypoint) })
}

spec fn is_near_site(point: Point) -> Bool { point.x.abs() <= 2000.0 and point.y.abs() <= 2000.0 }

// Where the front axle is at each step, from the bay to the last waypoint.
pub fn track(build: Build, start: Pose, waypoints: [Point]) -> List<Point> {
  claim result.size > 0 and is_track_of(build, start, waypoints, result)

  track_from(build.front_axle(start), waypoints)
}

pub fn track_from(axle: Point, waypoints: [Point]) -> List<Point> {
  claim result.size > 0 and identical(result[0], axle) and is_track_from(axle, waypoints, result)

  var knots: List<Point> = [axle]
  knots.extend(waypoints)
  space_evenly(curve_through(knots), step_length)
}

fn curve_through(knots: [Point]) -> List<Point> {
  require knots.size > 0
  claim knots.size <= result.size <= 1 + 64 * (knots.size - 1)
  claim identical(result[0], knots[0]) and identical(result[result.size - 1], knots[knots.size - 1])
  claim every knot in knots {
    any point in result { identical(point, knot) }
  }

  spec is_covered = every knot in knots { is_near_site(knot) }
  claim if is_covered {
    every point in result { is_in_reach(point) }
  }

  last = knots.size - 1
  var curve: List<Point> = [knots[0]]
  for i in 0..last {
    curve.extend(
      bend_between(knots[max(i - 1, 0)], knots[i], knots[i + 1], knots[min(i + 2, last)])
    )
    curve.push(knots[i + 1])
  }

  curve
}

// The curve's points between `from` and `to`, without those two.
fn bend_between(before: Point, from: Point, to: Point, after: Point) -> List<Point> {
  claim result.size < 64
  spec is_covered =
    is_near_site(before) and is_near_site(from) and is_near_site(to) and is_near_site(after)
  claim if is_covered {
    every point in result { is_in_reach(point) }
  }

  (leaving, arriving) = (control_point(before, from, to), control_point(after, to, from))
  pieces = from.distance_to(to).to_int_clamped(8, 64)
  var points = List<Point>()
  for n in 1..pieces {
    proof if is_covered { curve_stays_in_reach(before, from, to, after, n, pieces) }
    points.push(bezier(from, leaving, arriving, to, F64(n) / F64(pieces)))
  }

  points
}

// A short neighbor limits the reach, so that a long straight doesn't bulge beside a tight corner.
fn control_point(before: Point, knot: Point, after: Point) -> Point {
  reach = min(knot.distance_to(after), max(1.5 * knot.distance_to(before), 10.0)) / 3.0
  knot + ((after - knot).unit() + (knot - before).unit()).unit() * reach
}

fn bezier(a: Point, b: Point, c: Point, d: Point, t: F64) -> Point {
  middle = b.mix(c, t)
  a.mix(b, t).mix(middle, t).mix(middle.mix(c.mix(d, t), t), t)
}

// Waypoints that keep as near to `sketch` as the bus's steering allows.
pub fn fit(build: Build, start: Pose, sketch: [Point]) -> List<Point> {
  simplify(build, start, chase(build, start, sketch))
}

// Drives after a point that moves along the sketch, and returns where the front axle went.
pub fn chase(build: Build, start: Pose, sketch: [Point]) -> List<Point> {
  lock = usable_lock(build)
  var pose = start
  var driven: List<Point> = [build.front_axle(start)]
  for target in space_evenly(sketch, step_length) {
    while steering_for(build, pose, target, lock) is some(steering) {
      pose = route.roll(build, pose, steering)
      driven.push(build.front_axle(pose))
    }
  }

  // That leaves the bus short of the sketch's end, so it goes on for as long as it can aim at that.
  if driven.size == 1 { return driven }
  end = sketch[sketch.size - 1]
  while end.distance_to(build.front_axle(pose)) > 1.0
      and bearing_to(build, pose, end).abs() <= lock {
    pose = route.roll(build, pose, bearing_to(build, pose, end))
    driven.push(build.front_axle(pose))
  }

  driven
}

fn bearing_to(build: Build, pose: Pose, target: Point) -> F64 {
  shortest_turn((target - build.front_axle(pose)).angle() - pose.heading)
}

// The sharpest angle that a proposed path gives the front wheels.
pub fn usable_lock(build: Build) -> F64 {
  build.wheelbase.atan2(bus.pivot_radius(build) * spare_radius)
}

// It's none once the target is reached, or if it's close by and driving on only leaves it behind.
fn steering_for(build: Build, pose: Pose, target: Point, lock: F64) -> F64? {
  offset = target - build.front_axle(pose)
  bearing = bearing_to(build, pose, target)
  steering = bearing.clamp(-lock, lock)
  is_missed = (bearing - steering).cos() < 0.2 and offset.length() < 3.0 * build.turn_radius
  if offset.length() < look_ahead or is_missed { none } else { steering }
}

// Replaces a track that the bus can drive with a few waypoints.
pub fn simplify(build: Build, start: Pose, driven: [Point]) -> List<Point> {
  if driven.size < 2 { return [] }
  fewest_points(
    driven,
    [],
    points => first_trouble(build, start, driven, track(build, start, points)),
  )
}

// It starts with just the `pinned` steps and the end, and adds a point wherever there's `trouble`
// with those that it has. The track's start isn't one of them.
pub fn fewest_points(driven: [Point], pinned: [Int], trouble: fn([Point]) -> Int?) -> List<Point> {
  var kept: List<Int> = [0] + pinned + [driven.size - 1]
  while trouble(kept[1..].map(i => driven[i])) is some(step) {
    span = nearest_open_span(kept, step) else break
    kept.insert(span + 1, sharpest_bend(driven, kept[span], kept[span + 1]))
  }

  // A later waypoint often makes an earlier one needless.
  for i in reverse 1..kept.size - 1 {
    fewer = kept[..i] + kept[i + 1..]
    if not pinned.has(kept[i]) and trouble(fewer[1..].map(it => driven[it])) is none {
      kept = fewer
    }
  }

  kept[1..].map(i => driven[i])
}

// The step where the smooth track first strays, or else turns too tightly.
pub fn first_trouble(build: Build, start: Pose, driven: [Point], smooth: [Point]) -> Int? {
  if first_stray(smooth, driven) is some(step) {
    step
  } else {
    first_too_tight(build, start, smooth)
  }
}

// A span is open if it has a point between its ends.
fn nearest_open_span(kept: [Int], step: Int) -> Int? {
  open = List.filled_by(kept.size - 1, i => Int(i)).filter(i => kept[i + 1] - kept[i] > 1)
  open.min_by(i => max(kept[i] + 1 - step, step - kept[i + 1]))
}

// The point between two others that's farthest from the straight line that joins them.
fn sharpest_bend(line: [Point], from: Int, to: Int) -> Int {
  chord = Segment { from: line[from], to: line[to] }
  var best = (from + to) / 2, distance = 0.05
  for i in from + 1..to {
    if chord.distance_to(line[i]) > distance { (best, distance) = (i, chord.distance_to(line[i])) }
  }

  best
}

fn first_stray(smooth: [Point], driven: [Point]) -> Int? {
  for i, point in smooth {
    if stray(point, i, driven) > most_stray { return i }
  }

  none
}

// Both tracks go in the same steps, so each point need only be compared with a few of the other's.
pub fn stray(point: Point, step: Int, driven: [Point]) -> F64 {
  var least = F64.infinity()
  for j in max(step - 3, 1)..min(step + 4, driven.size) {
    least = min(least, Segment { from: driven[j - 1], to: driven[j] }.distance_to(point))
  }

  least
}

pub fn nearest_step(points: [Point], point: Point) -> Int {
  var best = 0
  for i, it in points {
    if it.distance_to(point) < points[best].distance_to(point) { best = i }
  }

  best
}

fn first_too_tight(build: Build, start: Pose, smooth: [Point]) -> Int? {
  _ = Route.accept(build, route.follow(build, start, smooth)) catch e { return e.reached }
  none
}
