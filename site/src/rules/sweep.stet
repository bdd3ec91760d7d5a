// The ground that a bus's body passes over, and what it meets there.
import ./bus { Build, Pose, corners_of, place }
import ./distance { can_measure, come_close, keep_clear }
import ./geometry { Outline, Point, Segment, tie, touching }
import ./ground { Ground, least_overlap }

// `patches` has the ground that's covered in each step. `corners` and `wheels` each have four
// traces, in the order front left, front right, rear right and rear left. `first_step` is that
// step's patch with nothing to spare, so it begins just where the bus was parked. `last_step`
// likewise ends just where it stops.
pub type Sweep {
  build: Build,
  poses: List<Pose>,
  pub readonly patches: List<Outline>,
  pub readonly first_step: Outline,
  pub readonly last_step: Outline,
  pub readonly corners: List<List<Point>>,
  pub readonly wheels: List<List<Point>>,
}

// There's a patch for the bus where it stands, and then one for each of its steps.
pub spec fn is_sweep_of(build: Build, poses: [Pose], swept: Sweep) -> Bool {
  swept.patches.size == poses.size
    and (every i, covered in swept.patches {
      (from, to) = (poses[max(i, 1) - 1], poses[i])
      is_patch_of(build, from, to, bulge(build, from, to), covered)
    })
    and poses.size > 0
    and is_patch_of(build, poses[0], poses[min(1, poses.size - 1)], 0.0, swept.first_step)
    and is_patch_of(
      build,
      poses[max(poses.size, 2) - 2],
      poses[poses.size - 1],
      0.0,
      swept.last_step,
    )
}

// It goes clockwise along the front bumper after the step, in to the waist, along the rear bumper
// before the step, and back. On the outside of the turn, it takes in both places of each corner.
pub spec fn is_patch_of(build: Build, from: Pose, to: Pose, spare: F64, covered: Outline) -> Bool {
  opaque

  (before, after) = (corners_of(build, from, spare), corners_of(build, to, spare))
  halfway = Pose {
    at: from.at + (to.at - from.at) * 0.5,
    heading: from.heading + (to.heading - from.heading) * 0.5,
  }

  half = (build.width + 2.0 * spare) / 2.0
  (left, right) = (place(halfway, 0.0, -half), place(halfway, 0.0, half))
  if to.heading < from.heading {
    identical(covered.corners, [
      after[0],
      after[1],
      before[1],
      right,
      after[2],
      before[2],
      before[3],
      left,
    ])
  } else {
    identical(covered.corners, [
      before[0],
      after[0],
      after[1],
      right,
      before[2],
      before[3],
      after[3],
      left,
    ])
  }
}

pub fn Sweep.new(build: Build, poses: [Pose]) -> Sweep {
  require poses.size > 0
  claim is_sweep_of(build, poses, result)

  Sweep {
    build,
    poses,
    patches: List.filled_by(poses.size, i => patch(build, poses[max(i, 1) - 1], poses[i])),
    first_step: patch_with_spare(build, poses[0], poses[min(1, poses.size - 1)], 0.0),
    last_step: patch_with_spare(build, poses[max(poses.size, 2) - 2], poses[poses.size - 1], 0.0),
    corners: traces_of(poses.map(pose => build.body(pose))),
    wheels: traces_of(poses.map(pose => build.wheels(pose))),
  }
}

fn traces_of(rectangles: [List<Point>]) -> List<List<Point>> {
  List.filled_by(4, i => rectangles.map(corners => corners[i]))
}

// The body before and after a step, and what its outer corners pass over in between. In a turn
// that's a slight hourglass, with its waist at the rear axle.
fn patch(build: Build, from: Pose, to: Pose) -> Outline {
  claim is_patch_of(build, from, to, bulge(build, from, to), result)

  patch_with_spare(build, from, to, bulge(build, from, to))
}

fn patch_with_spare(build: Build, from: Pose, to: Pose, spare: F64) -> Outline {
  claim is_patch_of(build, from, to, spare, result)

  (before, after) = (build.body(from, spare: spare), build.body(to, spare: spare))
  waist = from.mix(to, 0.5).rectangle(0.0, 0.0, build.width + 2.0 * spare)
  Outline(
    if to.heading < from.heading {
      [after[0], after[1], before[1], waist[1], after[2], before[2], before[3], waist[0]]
    } else {
      [before[0], after[0], after[1], waist[1], before[2], before[3], after[3], waist[0]]
    }
  )
}

// The body moves on arcs and a patch has straight edges, so it's made this much larger all round.
// For an ordinary bus in its tightest turn, that's about a quarter of an inch.
fn bulge(build: Build, from: Pose, to: Pose) -> F64 {
  claim not (result < 0.0)

  turn = (to.heading - from.heading).abs()
  turn * (2.0 * from.at.distance_to(to.at) + turn * build.length) / 8.0
}

pub spec fn passes_clear(swept: Sweep, obstacle: Outline, margin: F64) -> Bool {
  every covered in swept.patches {
    if can_measure(covered, obstacle, margin) { keep_clear(covered, obstacle, margin) }
  }
}

pub spec fn passes_close(swept: Sweep, obstacle: Outline, margin: F64) -> Bool {
  any covered in swept.patches {
    if can_measure(covered, obstacle, margin) { come_close(covered, obstacle, margin) }
  }
}

pub fn Sweep.comes_within(self, obstacle: Outline, margin: F64) -> Bool {
  claim if result {
    passes_close(self, obstacle, margin)
  } else {
    passes_clear(self, obstacle, margin)
  }

  @patches.any(it => it.comes_within(obstacle, margin))
}

// This is for something that's `gap` behind the parked bus. The first step's own patch is a little
// too large, so it would seem to back toward that in any turn.
pub fn Sweep.comes_nearer_behind(self, obstacle: Outline, gap: F64) -> Bool {
  claim if result {
    closes_gap_behind(self, obstacle, gap)
  } else {
    keeps_gap_behind(self, obstacle, gap)
  }

  if @first_step.comes_within(obstacle, gap) { return true }
  for step in 2..@patches.size {
    if @patches[step].comes_within(obstacle, gap) { return true }
  }

  false
}

pub spec fn keeps_gap_behind(swept: Sweep, obstacle: Outline, gap: F64) -> Bool {
  every step in 1..swept.patches.size {
    covered = if step == 1 { swept.first_step } else { swept.patches[step] }
    if can_measure(covered, obstacle, gap) { keep_clear(covered, obstacle, gap) }
  }
}

pub spec fn closes_gap_behind(swept: Sweep, obstacle: Outline, gap: F64) -> Bool {
  any step in 1..max(swept.patches.size, 2) {
    covered = if step == 1 { swept.first_step } else { swept.patches[step] }
    if can_measure(covered, obstacle, gap) { come_close(covered, obstacle, gap) }
  }
}

// The same for something that's `gap` ahead of where the bus stops. On the inside of a turn, even
// the last step's straight edge is a hair outside the body, so that's allowed a sixteenth of an
// inch.
pub fn Sweep.comes_nearer_ahead(self, obstacle: Outline, gap: F64) -> Bool {
  claim if result {
    closes_gap_ahead(self, obstacle, gap)
  } else {
    keeps_gap_ahead(self, obstacle, gap)
  }

  @last_step.comes_within(obstacle, gap - 0.005)
    or @before_last_step().any(it => it.comes_within(obstacle, gap))
}

fn Sweep.before_last_step(self) -> [Outline] { @patches[..max(@patches.size, 1) - 1] }

pub spec fn keeps_gap_ahead(swept: Sweep, obstacle: Outline, gap: F64) -> Bool {
  every step in 0..swept.patches.size {
    is_last = step == swept.patches.size - 1
    (covered, margin) = if is_last {
      (swept.last_step, gap - 0.005)
    } else {
      (swept.patches[step], gap)
    }

    if can_measure(covered, obstacle, margin) { keep_clear(covered, obstacle, margin) }
  }
}

pub spec fn closes_gap_ahead(swept: Sweep, obstacle: Outline, gap: F64) -> Bool {
  any step in 0..max(swept.patches.size, 1) {
    is_last = step >= swept.patches.size - 1
    (covered, margin) = if is_last {
      (swept.last_step, gap - 0.005)
    } else {
      (swept.patches[step], gap)
    }

    if can_measure(covered, obstacle, margin) { come_close(covered, obstacle, margin) }
  }
}

pub fn Sweep.hits_building(self, site: Ground) -> Bool { @nears_building(site, touching) }

pub fn Sweep.nears_building(self, site: Ground, margin: F64) -> Bool {
  site.regions.any(it => it.surface == :building and @comes_within(it.outline, margin))
}

// An overhang has how many feet of the sidewalk it reaches over.
pub type Danger =
  | tail_over_sidewalk(F64)
  | nose_over_sidewalk(F64)
  | body_over_sidewalk
  | rear_wheel_off
  | front_wheel_off
  | curb_between_wheels

// `at` is where a swing is worst, or where anything else first happens.
pub data Hazard { danger: Danger, at: Point }

// A bus that `is_arriving` may start off the driveway, so a wheel only counts once it's been on it.
pub fn Sweep.hazards(self, site: Ground, is_arriving: Bool = false) -> List<Hazard> {
  var found = List<Hazard>()
  is_over = @poses.map(pose => corners_over_sidewalk(@build, pose, site))
  if @worst_overhang([2, 3], is_over, site) is some((at, feet)) {
    found.push(Hazard { danger: :tail_over_sidewalk(feet), at })
  }

  if @worst_overhang([0, 1], is_over, site) is some((at, feet)) {
    found.push(Hazard { danger: :nose_over_sidewalk(feet), at })
  }

  is_warned_of = is_over.map(corners => corners.has(true) and not found.is_empty())
  if @sidewalk_under_body(site, is_warned_of) is some(at) {
    found.push(Hazard { danger: :body_over_sidewalk, at })
  }

  starts = @wheels.map(trace => if is_arriving {
    trace.find_where(it => site.bears_wheel(it))
  } else {
    some(0)
  })

  rear = first_off_driveway(@wheels[2..], starts[2..], site)
  front = first_off_driveway(@wheels[..2], starts[..2], site)
  last_start = starts.filter_map(it => it).max() else @poses.size
  if rear is some(at) { found.push(Hazard { danger: :rear_wheel_off, at }) }
  if front is some(at) { found.push(Hazard { danger: :front_wheel_off, at }) }
  if rear is none and front is none and @curb_between_wheels(last_start, site) is some(at) {
    found.push(Hazard { danger: :curb_between_wheels, at })
  }

  found
}

// An island or a tip can pass under the body and miss all four corners. A step in which a corner is
// over the sidewalk is left out if that swing has a warning of its own.
fn Sweep.sidewalk_under_body(self, site: Ground, is_warned_of: [Bool]) -> Point? {
  for step, covered in @patches {
    last = max(step, 1) - 1
    if is_warned_of[last] or is_warned_of[step] { continue }
    for region in site.regions {
      if region.surface != :sidewalk { continue }
      edges = region.edges_near(covered.bounds)
      if edges.is_empty() { continue }
      core = patch_with_spare(@build, @poses[last], @poses[step], -least_overlap)
      if edges.first_where(it => core.is_near(it, 0.001)) is some(edge) {
        return edge.nearest(@build.middle(@poses[step]))
      }
    }
  }

  none
}

fn Sweep.curb_between_wheels(self, from_step: Int, site: Ground) -> Point? {
  for pose in @poses[from_step..] {
    if curb_under(@build, pose, site) is some(at) { return at }
  }

  none
}

// A point on a curb that's between a bus's four wheels.
pub fn curb_under(build: Build, pose: Pose, site: Ground) -> Point? {
  (ahead, width) = (build.wheelbase - least_overlap, build.width - 2.0 * least_overlap)
  site.curb_inside(Outline(pose.rectangle(ahead, -least_overlap, width)))
}

// The body's corners, drawn in by a hair. So one that's right on a sidewalk's edge is over the
// sidewalk just when the body is, whichever way that edge runs.
fn inner_corners(build: Build, pose: Pose) -> List<Point> {
  body = build.body(pose)
  List.filled_by(4, i => body[i].mix(body[(i + 2) % 4], 1e-6))
}

fn corners_over_sidewalk(build: Build, pose: Pose, site: Ground) -> List<Bool> {
  inner_corners(build, pose).map(it => site.surface_at(it) == :sidewalk)
}

// `is_over` says which corners are over a sidewalk at each step.
fn Sweep.worst_overhang(
  self,
  corners: [Int],
  is_over: [List<Bool>],
  site: Ground,
) -> (Point, F64)? {
  var found = List<(Point, F64)>()
  for corner in corners {
    for step, pose in @poses {
      if not is_over[step][corner] { continue }

      // A corner that goes right across a sidewalk is farthest over it between two steps.
      beside = [step - 1, step + 1].filter(it => 0 <= it < @poses.size and not is_over[it][corner])
      edges = beside.map(other => last_over_sidewalk(@build, pose, @poses[other], corner, site))
      found.extend(([pose] + edges).filter_map(it => overhang(@build, it, corner, site)))
    }
  }

  found.filter(((_, feet)) => feet > least_overlap).max_by(((_, feet)) => feet)
}

// The pose between two at which a corner is about to come off the sidewalk.
fn last_over_sidewalk(build: Build, over: Pose, off: Pose, corner: Int, site: Ground) -> Pose {
  var last = over, first_off = off
  for _ in 0..16 {
    middle = last.mix(first_off, 0.5)
    if corners_over_sidewalk(build, middle, site)[corner] {
      last = middle
    } else {
      first_off = middle
    }
  }

  last
}

// Where a corner is and how far over a sidewalk, if it is. That's measured from the nearest curb
// that the bus reaches over: one that's under its body, with a wheel on the driveway's side.
fn overhang(build: Build, pose: Pose, corner: Int, site: Ground) -> (Point, F64)? {
  body = Outline(inner_corners(build, pose))
  (point, wheels) = (body.corners[corner], build.wheels(pose))
  region = try site.region_at(point)
  if region.surface != :sidewalk { return none }

  reached_over = site.curbs_under(body).filter(curb => {
    outward = (curb.to - curb.from).unit().to_right()
    wheels.any(wheel => (wheel - curb.from).dot(outward) < tie)
  })

  nearest = reached_over.map(it => it.nearest(point)).min_by(it => it.distance_to(point))
  feet = nearest.map(it => past_verge(it, point, site)) else region.outline.distance_to_edge(point)

  // Otherwise the hair, or a rounding error, would decide whether 0.75 ft is shown as 0.7 or 0.8.
  (point, feet.round_to(3))
}

// Grass between the curb and the sidewalk doesn't count.
fn past_verge(curb: Point, point: Point, site: Ground) -> F64 {
  begins = site.first_on(Segment { from: curb, to: point }, surface => surface == :sidewalk)
  (begins else point).distance_to(point)
}

// `starts` has the step that each trace counts from, if it ever does.
fn first_off_driveway(traces: [List<Point>], starts: [Int?], site: Ground) -> Point? {
  for i, whole in traces {
    trace = whole[(starts[i] else continue)..]
    for step, point in trace {
      rolled = Segment { from: trace[max(step, 1) - 1], to: point }
      off = rolled.first_stretch(site.crossings(rolled), it => not site.bears_wheel(it))
      if off is some(at) { return at }
      if not site.bears_wheel(point) { return point }
    }
  }

  none
}
