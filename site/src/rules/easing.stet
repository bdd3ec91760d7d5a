// Eases the end of a way in, so that the bus stops square. A tail only lines up slowly behind the
// front axle, so a line that just runs into the bay leaves it out. Like a drag, this only proposes.
import ./approach { most_skew }
import ./bus { Build, Pose, pivot_radius }
import ./geometry { Outline, Point, shortest_turn, space_evenly }
import ./ground { Ground, on_site }
import ./hazards { hazards_of }
import ./path { nearest_step, spare_radius }
import ./plan { Bus, Plan, WayIn }
import ./route { Route, step_length }
import ./sweep { Sweep }
import ./trip { first_astray }
import ./way_in { bay_tolerance, drive, stops_square, track_in }

// How far back from the bay the line may be changed, in the bus's tightest turns.
const reach_in_turns = 6.0

const steps_between_cuts = 5

// The turns that are tried, as multiples of the tightest that a proposed path makes.
const widenings = [1.0, 2.0, 6.0]

// The line is kept up to the step `cut`, and `track` goes on from there. `change` is about how many
// feet that is from the line as it was.
data Ending { cut: Int, track: List<Point>, change: F64 }

// Whether it would be refused, how many buses it passes too near, and how many warnings it has.
data Harm { is_refused: Bool, buses: Int, warnings: Int }
Harm is Ordered

// The way in with the nearest ending that does no more harm than its own, or else the least. It's
// as it was if there's no room. If she's adjusting it, the waypoints up to the one that's `held`
// aren't touched, and nor is an ending that's still good enough.
pub fn eased(layout: Plan, position: Int, held: Int? = none) -> WayIn {
  parked = layout.buses[position]
  (build, bay, way) = (parked.build, parked.pose(), parked.way_in)
  if not way.ends_in_bay or way.waypoints.is_empty() { return way }
  track = track_in(parked)
  poses = Route.as_far_as_possible(build, drive(parked, track)).poses
  if stops_within(parked, if held is none { 2.0 * most_skew } else { bay_tolerance }) { return way }

  steps = steps_of(way.waypoints, track)
  reach = (reach_in_turns * build.turn_radius / step_length).to_int_clamped(0, track.size)
  first = max(track.size - reach, steps[held else 0] + 1)
  if first >= poses.size { return way }

  site = Ground(layout.shapes)
  others = (layout.buses[..position] + layout.buses[position + 1..]).map(it => it.outline())
  drawn = harm_of(layout, site, others, build, poses[first..])
  var best: (Harm, WayIn)? = none
  for ending in endings(build, bay, track, poses, first).sorted_by(it => it.change) {
    driven = poses[first..ending.cut] + route.follow(build, poses[ending.cut], ending.track)
    promised = harm_of(layout, site, others, build, driven)

    // Smoothing moves the line a little. Where that does harm, it takes more waypoints.
    for is_close_fit in [false, true] {
      if best is some((least, _)) and least <= promised { break }
      smoothed = with_ending(parked, track, steps, ending, is_close_fit)
      if not stops_within(smoothed, bay_tolerance) { continue }
      smooth = drive(smoothed, track_in(smoothed))
      harm = harm_of(layout, site, others, build, smooth[min(first, smooth.size - 1)..])
      if harm <= drawn { return smoothed.way_in }
      if best.map(it => harm < it.0) else true { best = (harm, smoothed.way_in) }
    }
  }

  (harm, least_bad) = best else return way
  if harm.is_refused or stops_within(parked, bay_tolerance) { way } else { least_bad }
}

// The bus can drive all of its way in, and each corner then stops this near to its place.
fn stops_within(parked: Bus, feet: F64) -> Bool {
  can_stop(parked.build, drive(parked, track_in(parked)), parked.pose(), feet)
}

fn can_stop(build: Build, take poses: List<Pose>, bay: Pose, feet: F64) -> Bool {
  driven = Route.accept(build, poses) catch _ { return false }
  stops_square(build, driven.poses[driven.poses.size - 1], bay, feet)
}

// The step that's nearest to each waypoint. They're in order, even if the line crosses itself.
fn steps_of(waypoints: [Point], track: [Point]) -> List<Int> {
  var steps = List<Int>(), step = 0
  for waypoint in waypoints {
    step += track[step..].find_where(it => it.distance_to(waypoint) < step_length) else 0
    step += nearest_step(track[step..min(step + 3, track.size)], waypoint)
    steps.push(step)
  }

  steps
}

fn harm_of(layout: Plan, site: Ground, others: [Outline], build: Build, poses: [Pose]) -> Harm {
  swept = Sweep(build, poses)
  Harm {
    is_refused: swept.nears_building(site, layout.clearance)
      or first_astray(poses.map(it => build.front_axle(it)), site, layout.entrances) is not none,
    buses: others.count(it => swept.comes_within(it, layout.clearance)),
    warnings: hazards_of(swept, site, :arrival).size,
  }
}

// Some ways to leave the line, from the step `first` on, and stop square in the bay.
fn endings(build: Build, bay: Pose, track: [Point], poses: [Pose], first: Int) -> List<Ending> {
  var found = List<Ending>()
  for cut in first..poses.size by steps_between_cuts {
    for (line, cost) in swings(build, poses[cut], bay) + run_ins(build, poses[cut], bay) {
      found.push(Ending { cut, change: farthest(line, track[cut - 1..]) + cost, track: line })
    }
  }

  found
}

// These stop exactly in the bay, by swinging the nose past its line and back. Each comes with a
// cost, so that of two that are as near to what was drawn, the gentler wins.
fn swings(build: Build, from: Pose, bay: Pose) -> List<(List<Point>, F64)> {
  var found = List<(List<Point>, F64)>()
  for widening in widenings {
    radius = pivot_radius(build) * spare_radius * widening
    for sides in [(1.0, 1.0), (1.0, -1.0), (-1.0, 1.0), (-1.0, -1.0)] {
      turns = two_turns(from, bay, radius, sides) else continue
      found.push((space_evenly(turns.map(it => build.front_axle(it)), step_length), 1.0 / widening))
    }
  }

  found
}

// Beside a curb there's no room to swing. These join the bay's line early, or go just past it, and
// give the tail time to follow.
fn run_ins(build: Build, from: Pose, bay: Pose) -> List<(List<Point>, F64)> {
  (start, axle, along) = (build.front_axle(from), build.front_axle(bay), Point.toward(bay.heading))
  away = along.to_right() * (bay.at - from.at).dot(along.to_right()).sign()
  var found = List<(List<Point>, F64)>()
  for (wheelbases, past) in [
    (2.0, 0.0), (3.0, 0.0), (4.0, 0.0), (1.5, 0.6), (2.5, 0.6), (3.5, 0.6),
  ] {
    join = axle - along * (wheelbases * build.wheelbase) + away * past
    if (join - start).dot(along) <= 0.0 { continue }
    chased = path.chase(build, from, [start, join, axle - along * 2.0 + away * past, axle])
    line = space_evenly(chased[..chased.size - 1] + [axle], step_length)
    if can_stop(build, route.follow(build, from, line), bay, bay_tolerance - 1.5 * most_skew) {
      found.push((line, 1.0))
    }
  }

  found
}

// The rear axle goes round part of a circle, straight on, and round part of another. Each of
// `sides` is 1 for a right turn or -1 for a left. It's none if either would be over half a turn.
fn two_turns(from: Pose, to: Pose, radius: F64, sides: (F64, F64)) -> List<Pose>? {
  (one, other) = (radius * sides.0, radius * sides.1)
  between = center_of(to, other) - center_of(from, one)
  aside = other - one
  if between.length() < aside.abs() { return none }
  heading = between.angle() - aside.atan2((between.dot(between) - aside * aside).abs().sqrt())
  (first, second) = (shortest_turn(heading - from.heading), shortest_turn(to.heading - heading))
  if first * sides.0 < -1e-9 or second * sides.1 < -1e-9 { return none }
  arc(from, one, first) + arc(to, other, -second).reversed()
}

// `radius` is negative for a turn to the left.
fn center_of(pose: Pose, radius: F64) -> Point {
  pose.at + Point.toward(pose.heading).to_right() * radius
}

fn arc(from: Pose, radius: F64, turn: F64) -> List<Pose> {
  center = center_of(from, radius)
  pieces = (turn * radius).abs().to_int_clamped(1, 400)
  List.filled_by(pieces + 1, i => {
    heading = from.heading + turn * F64(i) / F64(pieces)
    Pose { at: center - Point.toward(heading).to_right() * radius, heading }
  })
}

// Roughly how far one line gets from another.
fn farthest(line: [Point], other: [Point]) -> F64 {
  var most = 0.0
  for i in 0..line.size by 4 {
    near = nearest_step(other, line[i])
    most = max(most, path.stray(line[i], near, other))
  }

  most
}

// The waypoints before the cut stay just where they were. `steps` has the step that each is at.
fn with_ending(
  parked: Bus,
  track: [Point],
  steps: [Int],
  ending: Ending,
  is_close_fit: Bool,
) -> Bus {
  var driven = track[..ending.cut] + ending.track
  var pinned = List<Int>()
  for i, step in steps {
    if (pinned.last() else 0) < step < ending.cut {
      driven[step] = parked.way_in.waypoints[i]
      pinned.push(step)
    }
  }

  points = approach.simplify(
    parked,
    driven,
    pinned: pinned,
    close_from: if is_close_fit { ending.cut } else { none },
  )
  Bus {
    ..parked,
    way_in: WayIn { waypoints: points[..points.size - 1].map(on_site), ends_in_bay: true },
  }
}
