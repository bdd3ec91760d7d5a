// How a bus moves along a path, and the rule that no accepted path turns tighter than its bus can.
import ./bus { Build, Pose, pivot_radius }
import ./distance { apart }
import ./geometry { Point }

// A drive is worked out in steps of about this many feet, measured at the front axle.
pub const step_length = 1.5

// An accepted path. Only this file can make one. The poses are the ones that are drawn and swept.
pub type Route { pub readonly build: Build, pub readonly poses: List<Pose> }
  claim every i in 1..@poses.size { is_within_lock(@build, @poses[i - 1], @poses[i]) }
  claim every i in 1..@poses.size { is_forward(@poses[i - 1], @poses[i]) }
  claim every i in 1..@poses.size { is_rolling(@poses[i - 1], @poses[i]) }

// To turn through an angle, a bus has to cover at least that much of its tightest circle.
pub spec fn is_within_lock(build: Build, from: Pose, to: Pose) -> Bool {
  (to.heading - from.heading).abs() * pivot_radius(build) <= apart(from.at, to.at)
}

// School buses don't back up where there are children.
pub spec fn is_forward(from: Pose, to: Pose) -> Bool {
  (to.at.x - from.at.x) * from.heading.cos() + (to.at.y - from.at.y) * from.heading.sin() > 0.0
}

// The rear wheels go the way they point. On an arc, that's halfway between the two headings. A bus
// that could slide would get round any corner without turning at all.
pub spec fn is_rolling(from: Pose, to: Pose) -> Bool {
  halfway = (from.heading + to.heading) / 2.0
  ((to.at.x - from.at.x) * -halfway.sin() + (to.at.y - from.at.y) * halfway.cos()).abs() <= 1e-6
}

pub spec fn can_step(build: Build, from: Pose, to: Pose) -> Bool {
  is_within_lock(build, from, to) and is_forward(from, to) and is_rolling(from, to)
}

// The rear axle is one wheelbase straight behind this point.
pub spec fn has_front_axle_at(build: Build, pose: Pose, point: Point) -> Bool {
  identical(pose.at.x, point.x - pose.heading.cos() * build.wheelbase)
    and identical(pose.at.y, point.y - pose.heading.sin() * build.wheelbase)
}

// `reached` is how many of the poses the bus gets through.
pub data TooTight { reached: Size }

pub fn Route.accept(build: Build, take poses: List<Pose>) -> Route {
  claim succeeds == (every i in 1..poses.size { can_step(build, poses[i - 1], poses[i]) })
  claim if succeeds {
    identical(result.build, build) and identical(result.poses, poses)
  }

  for i in 1..poses.size {
    invariant every done in 1..i { can_step(build, poses[done - 1], poses[done]) }

    if not is_possible_step(build, poses[i - 1], poses[i]) { fail TooTight { reached: i } }
  }

  Route { build, poses }
}

fn is_possible_step(build: Build, from: Pose, to: Pose) -> Bool {
  claim result == can_step(build, from, to)

  rolled = to.at - from.at
  slid = rolled.dot(Point.toward((from.heading + to.heading) / 2.0).to_right())
  (to.heading - from.heading).abs() * pivot_radius(build) <= rolled.length()
    and rolled.dot(Point.toward(from.heading)) > 0.0
    and slid.abs() <= 1e-6
}

// The poses up to the first step that's too tight, or all of them if there's none.
pub fn Route.as_far_as_possible(build: Build, poses: [Pose]) -> Route {
  claim identical(result.build, build) and min(poses.size, 1) <= result.poses.size <= poses.size
  claim every i, pose in result.poses { identical(pose, poses[i]) }
  spec reached = result.poses.size
  claim if reached < poses.size { not can_step(build, poses[reached - 1], poses[reached]) }

  Route.accept(build, poses) catch stop {
    Route.accept(build, poses[..stop.reached]) catch _ { panic("these steps have just passed") }
  }
}

// The poses of a bus whose front axle follows `track`, however hard it would have to steer. The
// track's first point is where that axle starts.
pub fn follow(build: Build, start: Pose, track: [Point]) -> List<Pose> {
  claim result.size == max(track.size, 1) and identical(result[0], start)
  claim every i in 1..track.size { has_front_axle_at(build, result[i], track[i]) }

  var poses: List<Pose> = [start]
  for i in 1..track.size { poses.push(steer_to(build, poses[i - 1], track[i])) }
  poses
}

// The one arc, with the wheel held still, that brings the front axle to `target`. The rear wheels
// can't slide sideways, and that's what makes them cut the corner.
fn steer_to(build: Build, pose: Pose, target: Point) -> Pose {
  (along, offset) = (Point.toward(pose.heading), target - pose.at)
  half_turn = offset.dot(along.to_right()).atan2(offset.dot(along) + build.wheelbase)
  heading = pose.heading + 2.0 * half_turn
  Pose { at: target - Point.toward(heading) * build.wheelbase, heading }
}

// One step forward, with the front wheels turned `steering` radians to the right.
pub fn roll(build: Build, pose: Pose, steering: F64) -> Pose {
  half_turn = step_length * steering.sin() / build.wheelbase / 2.0
  step = Point.toward(pose.heading + steering + half_turn) * step_length
  steer_to(build, pose, build.front_axle(pose) + step)
}

// Where the bus was one such step ago.
pub fn roll_back(build: Build, pose: Pose, steering: F64) -> Pose {
  turn = step_length * steering.sin() / build.wheelbase
  Pose {
    at: pose.at - Point.toward(pose.heading - turn / 2.0) * (step_length * steering.cos()),
    heading: pose.heading - turn,
  }
}

// The smallest circle that the outer front wheel follows, to compare with the bus's `turn_radius`.
// It's none if the path is as good as straight.
pub fn tightest_turn(build: Build, poses: [Pose]) -> F64? {
  var least = F64.infinity()
  for i in 1..poses.size {
    turn = (poses[i].heading - poses[i - 1].heading).abs()
    if turn > 1e-3 {
      least = min(least, poses[i - 1].at.distance_to(poses[i].at) / turn)
    }
  }

  if least.is_finite() { (least + build.width / 2.0).hypot(build.wheelbase) } else { none }
}
