// The warnings on a trip: where the body is over a sidewalk, or a wheel is off the driveway. They
// refuse nothing and hold nobody up, and unlike the sweep they're only tested.
import ./bus { Build, Pose }
import ./geometry { Outline, Point, Segment, tie }
import ./ground { Ground }
import ./plan { Leg }
import ./sweep { Sweep }

// An overlap that would be shown as 0.0 ft doesn't count.
const least_overlap = 0.05

// An overhang has how many feet of the sidewalk it reaches over.
pub type Danger =
  | tail_over_sidewalk(F64)
  | nose_over_sidewalk(F64)
  | body_over_sidewalk
  | rear_wheel_off
  | front_wheel_off
  | curb_between_wheels

// `at` is where a swing is worst, or where anything else first happens.
pub data Hazard { danger: Danger, at: Point }

pub fn hazards_of(swept: Sweep, site: Ground, leg: Leg) -> List<Hazard> {
  var found = List<Hazard>()
  is_over = swept.poses.map(pose => corners_over_sidewalk(swept.build, pose, site))
  if worst_overhang(swept, [2, 3], is_over, site) is some((at, feet)) {
    found.push(Hazard { danger: :tail_over_sidewalk(feet), at })
  }

  if worst_overhang(swept, [0, 1], is_over, site) is some((at, feet)) {
    found.push(Hazard { danger: :nose_over_sidewalk(feet), at })
  }

  is_warned_of = is_over.map(corners => corners.has(true) and not found.is_empty())
  if sidewalk_under_body(swept, site, is_warned_of) is some(at) {
    found.push(Hazard { danger: :body_over_sidewalk, at })
  }

  // A bus that's arriving may start off the driveway, so a wheel only counts once it's been on it.
  starts = swept.wheels.map(trace => if leg == :arrival {
    trace.find_where(it => site.is_paved_for_wheel(it))
  } else {
    some(0)
  })

  rear = first_off_driveway(swept.wheels[2..], starts[2..], site)
  front = first_off_driveway(swept.wheels[..2], starts[..2], site)
  last_start = starts.filter_map(it => it).max() else swept.poses.size
  if rear is some(at) { found.push(Hazard { danger: :rear_wheel_off, at }) }
  if front is some(at) { found.push(Hazard { danger: :front_wheel_off, at }) }
  if rear is none and front is none and first_straddled_curb(swept, last_start, site) is some(at) {
    found.push(Hazard { danger: :curb_between_wheels, at })
  }

  found
}

// An island or a tip can pass under the body and miss all four corners. A step in which a corner is
// over the sidewalk is left out if that swing has a warning of its own.
fn sidewalk_under_body(swept: Sweep, site: Ground, is_warned_of: [Bool]) -> Point? {
  for step, covered in swept.patches {
    last = max(step, 1) - 1
    if is_warned_of[last] or is_warned_of[step] { continue }
    for region in site.regions {
      if region.surface != :sidewalk { continue }
      edges = region.edges_near(covered.bounds)
      if edges.is_empty() { continue }
      core = swept.patch_at(step, -least_overlap)
      if edges.first_where(it => core.is_near(it, 0.001)) is some(edge) {
        return edge.nearest(swept.build.middle(swept.poses[step]))
      }
    }
  }

  none
}

fn first_straddled_curb(swept: Sweep, from_step: Int, site: Ground) -> Point? {
  for pose in swept.poses[from_step..] {
    if straddled_curb(swept.build, pose, site) is some(at) { return at }
  }

  none
}

// A point on a curb that's between a bus's four wheels.
pub fn straddled_curb(build: Build, pose: Pose, site: Ground) -> Point? {
  (ahead, width) = (build.wheelbase - least_overlap, build.width - 2.0 * least_overlap)
  chassis = Outline(pose.rectangle(ahead, -least_overlap, width))
  curb = try site.curbs_crossing(chassis).first_where(it => chassis.meets(it))
  curb.nearest(chassis.bounds.center())
}

// The body's corners, drawn in by a hair. So one that's right on a sidewalk's edge is over the
// sidewalk just when the body is, whichever way that edge runs.
fn inner_corners(build: Build, pose: Pose) -> List<Point> {
  body = build.body(pose)
  List.filled_by(4, i => body[i].mix(body[(i + 2) % 4], 1e-6))
}

fn corners_over_sidewalk(build: Build, pose: Pose, site: Ground) -> List<Bool> {
  inner_corners(build, pose).map(it => site.surface_at(it) == :sidewalk)
}

// `is_over` says which corners are over a sidewalk at each step.
fn worst_overhang(
  swept: Sweep,
  corners: [Int],
  is_over: [List<Bool>],
  site: Ground,
) -> (Point, F64)? {
  var found = List<(Point, F64)>()
  for corner in corners {
    for step, pose in swept.poses {
      if not is_over[step][corner] { continue }

      // A corner that goes right across a sidewalk is farthest over it between two steps.
      beside =
        [step - 1, step + 1].filter(it => 0 <= it < swept.poses.size and not is_over[it][corner])
      edges =
        beside.map(other => last_over_sidewalk(swept.build, pose, swept.poses[other], corner, site))
      found.extend(([pose] + edges).filter_map(it => overhang(swept.build, it, corner, site)))
    }
  }

  found.filter(((_, feet)) => feet > least_overlap).max_by(((_, feet)) => feet)
}

// The pose between two at which a corner is about to come off the sidewalk.
fn last_over_sidewalk(build: Build, over: Pose, off: Pose, corner: Int, site: Ground) -> Pose {
  var last = over, first_off = off
  for _ in 0..16 {
    middle = last.mix(first_off, 0.5)
    if corners_over_sidewalk(build, middle, site)[corner] {
      last = middle
    } else {
      first_off = middle
    }
  }

  last
}

// Where a corner is and how far over a sidewalk, if it is. That's measured from the nearest curb
// that the bus reaches over: one that's under its body, with a wheel on the driveway's side.
fn overhang(build: Build, pose: Pose, corner: Int, site: Ground) -> (Point, F64)? {
  body = Outline(inner_corners(build, pose))
  (point, wheels) = (body.corners[corner], build.wheels(pose))
  region = try site.region_at(point)
  if region.surface != :sidewalk { return none }

  reached_over = site.curbs_crossing(body).filter(curb => {
    outward = (curb.to - curb.from).unit().to_right()
    wheels.any(wheel => (wheel - curb.from).dot(outward) < tie)
  })

  nearest = reached_over.map(it => it.nearest(point)).min_by(it => it.distance_to(point))
  feet = nearest.map(it => past_verge(it, point, site)) else region.outline.distance_to_edge(point)

  // Otherwise the hair, or a rounding error, would decide whether 0.75 ft is shown as 0.7 or 0.8.
  (point, feet.round_to(3))
}

// Grass between the curb and the sidewalk doesn't count.
fn past_verge(curb: Point, point: Point, site: Ground) -> F64 {
  begins = site.first_on(Segment { from: curb, to: point }, surface => surface == :sidewalk)
  (begins else point).distance_to(point)
}

// `starts` has the step that each trace counts from, if it ever does.
fn first_off_driveway(traces: [List<Point>], starts: [Int?], site: Ground) -> Point? {
  for i, whole in traces {
    trace = whole[(starts[i] else continue)..]
    for step, point in trace {
      rolled = Segment { from: trace[max(step, 1) - 1], to: point }
      off = rolled.first_stretch(site.crossings(rolled), it => not site.is_paved_for_wheel(it))
      if off is some(at) { return at }
      if not site.is_paved_for_wheel(point) { return point }
    }
  }

  none
}
