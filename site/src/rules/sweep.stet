// The ground that a bus's body passes over, and how near that comes to a building or a parked bus.
// The warnings, which aren't proved, are in hazards.stet.
import ./bus { Build, BusCorner, Pose, corners_of, front_corners, place, rear_corners }
import ./distance { can_measure, come_close, keep_clear }
import ./geometry { Outline, Point, touching }
import ./ground { Ground }

// `patches` has the ground that's covered in each step. `first_step` is that step's patch with
// nothing to spare, so it begins just where the bus was parked. `last_step` likewise ends just
// where it stops. The last three each have two traces, one for each side of the bus.
pub type Sweep {
  pub readonly build: Build,
  pub readonly poses: List<Pose>,
  pub readonly patches: List<Outline>,
  pub readonly first_step: Outline,
  pub readonly last_step: Outline,
  pub readonly tail: List<List<Point>>,
  pub readonly front_wheels: List<List<Point>>,
  pub readonly rear_wheels: List<List<Point>>,
}

// There's a patch for the bus where it stands, and then one for each of its steps.
pub spec fn is_sweep_of(build: Build, poses: [Pose], swept: Sweep) -> Bool {
  swept.patches.size == poses.size
    and (every i, covered in swept.patches {
      (from, to) = (poses[max(i, 1) - 1], poses[i])
      is_patch_of(build, from, to, bulge(build, from, to), covered)
    })
    and poses.size > 0
    and is_patch_of(build, poses[0], poses[min(1, poses.size - 1)], 0.0, swept.first_step)
    and is_patch_of(
      build,
      poses[max(poses.size, 2) - 2],
      poses[poses.size - 1],
      0.0,
      swept.last_step,
    )
}

// It goes clockwise along the front bumper after the step, in to the waist, along the rear bumper
// before the step, and back. On the outside of the turn, it takes in both places of each corner.
pub spec fn is_patch_of(build: Build, from: Pose, to: Pose, spare: F64, covered: Outline) -> Bool {
  opaque

  (before, after) = (corners_of(build, from, spare), corners_of(build, to, spare))
  halfway = Pose {
    at: from.at + (to.at - from.at) * 0.5,
    heading: from.heading + (to.heading - from.heading) * 0.5,
  }

  half = (build.width + 2.0 * spare) / 2.0
  (left, right) = (place(halfway, 0.0, -half), place(halfway, 0.0, half))
  if to.heading < from.heading {
    identical(covered.corners, [
      after[0],
      after[1],
      before[1],
      right,
      after[2],
      before[2],
      before[3],
      left,
    ])
  } else {
    identical(covered.corners, [
      before[0],
      after[0],
      after[1],
      right,
      before[2],
      before[3],
      after[3],
      left,
    ])
  }
}

pub fn Sweep.new(build: Build, poses: [Pose]) -> Sweep {
  require poses.size > 0
  claim is_sweep_of(build, poses, result)

  wheels = poses.map(pose => build.wheels(pose))
  Sweep {
    build,
    poses,
    patches: List.filled_by(poses.size, i => patch(build, poses[max(i, 1) - 1], poses[i])),
    first_step: patch_with_spare(build, poses[0], poses[min(1, poses.size - 1)], 0.0),
    last_step: patch_with_spare(build, poses[max(poses.size, 2) - 2], poses[poses.size - 1], 0.0),
    tail: traces_of(rear_corners, poses.map(pose => build.body(pose))),
    front_wheels: traces_of(front_corners, wheels),
    rear_wheels: traces_of(rear_corners, wheels),
  }
}

// For each of these corners, where it is at each step.
fn traces_of(corners: [BusCorner], rectangles: [List<Point>]) -> List<List<Point>> {
  corners.map(corner => rectangles.map(it => corner.of(it)))
}

// One step's patch, with `spare` feet more all round, or less if that's negative.
pub fn Sweep.patch_at(self, step: Int, spare: F64) -> Outline {
  patch_with_spare(@build, @poses[max(step, 1) - 1], @poses[step], spare)
}

// The body before and after a step, and what its outer corners pass over in between. In a turn
// that's a slight hourglass, with its waist at the rear axle.
fn patch(build: Build, from: Pose, to: Pose) -> Outline {
  claim is_patch_of(build, from, to, bulge(build, from, to), result)

  patch_with_spare(build, from, to, bulge(build, from, to))
}

fn patch_with_spare(build: Build, from: Pose, to: Pose, spare: F64) -> Outline {
  claim is_patch_of(build, from, to, spare, result)

  (before, after) = (build.body(from, spare: spare), build.body(to, spare: spare))
  waist = from.mix(to, 0.5).rectangle(0.0, 0.0, build.width + 2.0 * spare)
  Outline(
    if to.heading < from.heading {
      [after[0], after[1], before[1], waist[1], after[2], before[2], before[3], waist[0]]
    } else {
      [before[0], after[0], after[1], waist[1], before[2], before[3], after[3], waist[0]]
    }
  )
}

// The body moves on arcs and a patch has straight edges, so it's made this much larger all round.
// For an ordinary bus in its tightest turn, that's about a quarter of an inch.
fn bulge(build: Build, from: Pose, to: Pose) -> F64 {
  claim not (result < 0.0)

  turn = (to.heading - from.heading).abs()
  turn * (2.0 * from.at.distance_to(to.at) + turn * build.length) / 8.0
}

pub spec fn passes_clear(swept: Sweep, obstacle: Outline, margin: F64) -> Bool {
  every covered in swept.patches {
    if can_measure(covered, obstacle, margin) { keep_clear(covered, obstacle, margin) }
  }
}

pub spec fn passes_close(swept: Sweep, obstacle: Outline, margin: F64) -> Bool {
  any covered in swept.patches {
    if can_measure(covered, obstacle, margin) { come_close(covered, obstacle, margin) }
  }
}

pub fn Sweep.comes_within(self, obstacle: Outline, margin: F64) -> Bool {
  claim if result {
    passes_close(self, obstacle, margin)
  } else {
    passes_clear(self, obstacle, margin)
  }

  @patches.any(it => it.comes_within(obstacle, margin))
}

// This is for something that's `gap` behind the parked bus. The first step's own patch is a little
// too large, so it would seem to back toward that in any turn.
pub fn Sweep.comes_nearer_behind(self, obstacle: Outline, gap: F64) -> Bool {
  claim if result {
    closes_gap_behind(self, obstacle, gap)
  } else {
    keeps_gap_behind(self, obstacle, gap)
  }

  if @first_step.comes_within(obstacle, gap) { return true }
  for step in 2..@patches.size {
    if @patches[step].comes_within(obstacle, gap) { return true }
  }

  false
}

pub spec fn keeps_gap_behind(swept: Sweep, obstacle: Outline, gap: F64) -> Bool {
  every step in 1..swept.patches.size {
    covered = if step == 1 { swept.first_step } else { swept.patches[step] }
    if can_measure(covered, obstacle, gap) { keep_clear(covered, obstacle, gap) }
  }
}

pub spec fn closes_gap_behind(swept: Sweep, obstacle: Outline, gap: F64) -> Bool {
  any step in 1..max(swept.patches.size, 2) {
    covered = if step == 1 { swept.first_step } else { swept.patches[step] }
    if can_measure(covered, obstacle, gap) { come_close(covered, obstacle, gap) }
  }
}

// The same for something that's `gap` ahead of where the bus stops. On the inside of a turn, even
// the last step's straight edge is a hair outside the body, so that's allowed a sixteenth of an
// inch.
pub fn Sweep.comes_nearer_ahead(self, obstacle: Outline, gap: F64) -> Bool {
  claim if result {
    closes_gap_ahead(self, obstacle, gap)
  } else {
    keeps_gap_ahead(self, obstacle, gap)
  }

  @last_step.comes_within(obstacle, gap - 0.005)
    or @before_last_step().any(it => it.comes_within(obstacle, gap))
}

fn Sweep.before_last_step(self) -> [Outline] { @patches[..max(@patches.size, 1) - 1] }

pub spec fn keeps_gap_ahead(swept: Sweep, obstacle: Outline, gap: F64) -> Bool {
  every step in 0..swept.patches.size {
    is_last = step == swept.patches.size - 1
    (covered, margin) = if is_last {
      (swept.last_step, gap - 0.005)
    } else {
      (swept.patches[step], gap)
    }

    if can_measure(covered, obstacle, margin) { keep_clear(covered, obstacle, margin) }
  }
}

pub spec fn closes_gap_ahead(swept: Sweep, obstacle: Outline, gap: F64) -> Bool {
  any step in 0..max(swept.patches.size, 1) {
    is_last = step >= swept.patches.size - 1
    (covered, margin) = if is_last {
      (swept.last_step, gap - 0.005)
    } else {
      (swept.patches[step], gap)
    }

    if can_measure(covered, obstacle, margin) { come_close(covered, obstacle, margin) }
  }
}

pub fn Sweep.hits_building(self, site: Ground) -> Bool { @nears_building(site, touching) }

pub fn Sweep.nears_building(self, site: Ground, margin: F64) -> Bool {
  site.regions.any(it => it.surface == :building and @comes_within(it.outline, margin))
}
