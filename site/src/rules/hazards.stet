// The warnings on a trip: where the body is over a sidewalk, or a wheel is off the driveway. They
// refuse nothing and hold nobody up, and unlike the sweep they're only tested.
import ./bus { Build, BusCorner, Pose, front_corners, rear_corners }
import ./geometry { Outline, Point, Segment, tie }
import ./ground { Ground }
import ./plan { Leg }
import ./sweep { Sweep }

// An overlap that would be shown as 0.0 ft doesn't count.
const least_overlap = 0.05

// An overhang has how many feet of the sidewalk it reaches over.
pub type Danger =
  | tail_over_sidewalk(F64)
  | nose_over_sidewalk(F64)
  | body_over_sidewalk
  | rear_wheel_off
  | front_wheel_off
  | curb_between_wheels

// `at` is where a swing is worst, or where anything else first happens.
pub data Hazard { danger: Danger, at: Point }

pub fn hazards_of(swept: Sweep, site: Ground, leg: Leg) -> List<Hazard> {
  body_hazards(swept, site) + wheel_hazards(swept, site, leg)
}

// Where the bus is after a step, and which of its corners are then over a sidewalk.
data Step { pose: Pose, over_sidewalk: List<BusCorner> }

fn Step.is_swinging(self) -> Bool { not @over_sidewalk.is_empty() }

fn body_hazards(swept: Sweep, site: Ground) -> List<Hazard> {
  build = swept.build
  steps = swept.poses.map(pose => {
    body = inner_corners(build, pose)
    Step { pose, over_sidewalk: BusCorner.all.filter(it => is_sidewalk(it.of(body), site)) }
  })

  var found = List<Hazard>()
  if worst_overhang(build, steps, rear_corners, site) is some((at, feet)) {
    found.push(Hazard { danger: :tail_over_sidewalk(feet), at })
  }

  if worst_overhang(build, steps, front_corners, site) is some((at, feet)) {
    found.push(Hazard { danger: :nose_over_sidewalk(feet), at })
  }

  if sidewalk_under_body(swept, steps, site, has_swing_warning: not found.is_empty()) is some(at) {
    found.push(Hazard { danger: :body_over_sidewalk, at })
  }

  found
}

fn is_sidewalk(point: Point, site: Ground) -> Bool { site.surface_at(point) == :sidewalk }

// The body's corners, drawn in by a hair. So one that's right on a sidewalk's edge is over the
// sidewalk just when the body is, whichever way that edge runs.
fn inner_corners(build: Build, pose: Pose) -> List<Point> {
  body = build.body(pose)
  List.filled_by(4, i => body[i].mix(body[(i + 2) % 4], 1e-6))
}

// Where any of these corners is farthest over a sidewalk, and how far that is.
fn worst_overhang(
  build: Build,
  steps: [Step],
  corners: [BusCorner],
  site: Ground,
) -> (Point, F64)? {
  found = corners.flat_map(corner => {
    poses_over_sidewalk(build, steps, corner, site)
      .filter_map(it => overhang(build, it, corner, site))
  })

  found.filter(((_, feet)) => feet > least_overlap).max_by(((_, feet)) => feet)
}

// The poses at which a corner's swing is measured.
fn poses_over_sidewalk(build: Build, steps: [Step], corner: BusCorner, site: Ground) -> List<Pose> {
  var poses = List<Pose>()
  for i, step in steps {
    if not step.over_sidewalk.has(corner) { continue }
    poses.push(step.pose)

    // A corner that goes right across a sidewalk is farthest over it between two steps.
    for other in [i - 1, i + 1] {
      if steps.get(other) is some(beside) and not beside.over_sidewalk.has(corner) {
        poses.push(last_over_sidewalk(build, step.pose, beside.pose, corner, site))
      }
    }
  }

  poses
}

// The pose between two at which a corner is about to come off the sidewalk.
fn last_over_sidewalk(
  build: Build,
  over: Pose,
  off: Pose,
  corner: BusCorner,
  site: Ground,
) -> Pose {
  var last = over, first_off = off
  for _ in 0..16 {
    middle = last.mix(first_off, 0.5)
    if is_sidewalk(corner.of(inner_corners(build, middle)), site) {
      last = middle
    } else {
      first_off = middle
    }
  }

  last
}

// Where a corner is and how far over a sidewalk, if it is. That's measured from the nearest curb
// that the bus reaches over: one that's under its body, with a wheel on the driveway's side.
fn overhang(build: Build, pose: Pose, corner: BusCorner, site: Ground) -> (Point, F64)? {
  body = Outline(inner_corners(build, pose))
  (point, wheels) = (corner.of(body.corners), build.wheels(pose))
  region = try site.region_at(point)
  if region.surface != :sidewalk { return none }

  reached_over = site.curbs_crossing(body).filter(curb => {
    outward = (curb.to - curb.from).unit().to_right()
    wheels.any(wheel => (wheel - curb.from).dot(outward) < tie)
  })

  nearest = reached_over.map(it => it.nearest(point)).min_by(it => it.distance_to(point))
  feet = nearest.map(it => past_verge(it, point, site)) else region.outline.distance_to_edge(point)

  // Otherwise the hair, or a rounding error, would decide whether 0.75 ft is shown as 0.7 or 0.8.
  (point, feet.round_to(3))
}

// Grass between the curb and the sidewalk doesn't count.
fn past_verge(curb: Point, point: Point, site: Ground) -> F64 {
  begins = site.first_on(Segment { from: curb, to: point }, surface => surface == :sidewalk)
  (begins else point).distance_to(point)
}

// An island or a tip can pass under the body and miss all four corners. A step in which a corner is
// over the sidewalk is left out if that swing has a warning of its own.
fn sidewalk_under_body(
  swept: Sweep,
  steps: [Step],
  site: Ground,
  has_swing_warning: Bool,
) -> Point? {
  for i, covered in swept.patches {
    if has_swing_warning and (steps[max(i, 1) - 1].is_swinging() or steps[i].is_swinging()) {
      continue
    }

    for region in site.regions {
      if region.surface != :sidewalk { continue }
      edges = region.edges_near(covered.bounds)
      if edges.is_empty() { continue }
      core = swept.patch_at(i, -least_overlap)
      if edges.first_where(it => core.is_near(it, 0.001)) is some(edge) {
        return edge.nearest(swept.build.middle(steps[i].pose))
      }
    }
  }

  none
}

// Where a wheel is at each step, and the step that it counts from, if it ever does.
data Wheel { trace: [Point], counts_from: Int? }

// A bus that's arriving may start off the driveway, so a wheel only counts once it's been on it.
fn Wheel.new(trace: [Point], site: Ground, leg: Leg) -> Wheel {
  from trace

  match leg {
    :departure => Wheel { trace, counts_from: 0 }
    :arrival => Wheel { trace, counts_from: trace.find_where(it => site.is_paved_for_wheel(it)) }
  }
}

fn wheel_hazards(swept: Sweep, site: Ground, leg: Leg) -> List<Hazard> {
  rear = swept.rear_wheels.map(trace => Wheel(trace, site, leg))
  front = swept.front_wheels.map(trace => Wheel(trace, site, leg))
  var found = List<Hazard>()
  if first_off_driveway(rear, site) is some(at) {
    found.push(Hazard { danger: :rear_wheel_off, at })
  }

  if first_off_driveway(front, site) is some(at) {
    found.push(Hazard { danger: :front_wheel_off, at })
  }

  // A wheel that crosses a curb has said as much already.
  if not found.is_empty() { return found }
  all_count_from = (front + rear).filter_map(it => it.counts_from).max() else return []
  for pose in swept.poses[all_count_from..] {
    if straddled_curb(swept.build, pose, site) is some(at) {
      return [Hazard { danger: :curb_between_wheels, at }]
    }
  }

  []
}

fn first_off_driveway(wheels: [Wheel], site: Ground) -> Point? {
  for wheel in wheels {
    trace = wheel.trace[(wheel.counts_from else continue)..]
    for step, point in trace {
      rolled = Segment { from: trace[max(step, 1) - 1], to: point }
      off = rolled.first_stretch(site.crossings(rolled), it => not site.is_paved_for_wheel(it))
      if off is some(at) { return at }
      if not site.is_paved_for_wheel(point) { return point }
    }
  }

  none
}

// A point on a curb that's between a bus's four wheels.
pub fn straddled_curb(build: Build, pose: Pose, site: Ground) -> Point? {
  (ahead, width) = (build.wheelbase - least_overlap, build.width - 2.0 * least_overlap)
  chassis = Outline(pose.rectangle(ahead, -least_overlap, width))
  curb = try site.curbs_crossing(chassis).first_where(it => chassis.meets(it))
  curb.nearest(chassis.bounds.center())
}
