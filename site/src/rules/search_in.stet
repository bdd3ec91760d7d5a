// The search for a way in. It goes back in time from the bay, so whatever it finds stops square.
import ./bus { Pose, front_corners }
import ./geometry { Point }
import ./path
import ./plan { gate_radius }
import ./route
import ./search { Course, Distances, Move, Tactics, cell_size }

// How the wheels are turned as each of the ready-made endings stops, in radians.
const last_steerings = [0.02, -0.02, 0.05, -0.05, 0.1, -0.1]

// Before that, they're turned by this many times the bus's angle to its bay. Just 1 would keep them
// parallel to the curb.
const steering_per_angle = 1.15

// How near to the bay a wheel may run over a curb.
const overrun_reach_in_wheelbases = 4.0

// A strip this deep lies across the front of the bay, and going through it counts as this many
// feet.
const strip_depth = 1.5 * cell_size
const strip_detour = 500.0

// Where the front axle goes, from an entrance to the bay. Near the bay, a wheel may go `overrun`
// feet past a curb.
pub fn search_way_in(course: Course, overrun: F64) -> List<Point>? {
  (try course.search(Inbound { overrun })).reversed()
}

data Inbound { overrun: F64 }

Inbound is Tactics {
  // Backward there are more dead ends to get past, and a bus stays close to its curb for longer.
  greed = 2.2
  cost_per_spare_foot = 150.0

  // To park beside a curb, a bus runs its front wheels along it while its tail draws in. That's too
  // gradual for the search to come upon, so it's given some such endings.
  fn first_moves(self, course: Course) -> List<Move> {
    var moves: List<Move> = [Move { poses: [course.bay] }]
    for last_steering in last_steerings {
      var parent = 0, steering = last_steering
      while steering.abs() < path.usable_lock(course.build)
          and course.drive(self, moves[parent], steering) is some(next) {
        steering = steering_per_angle * (course.bay.heading - next.end().heading)
        moves.push(Move { ..next, parent })
        parent = moves.size - 1
      }
    }

    moves
  }

  fn roll(self, course: Course, pose: Pose, steering: F64) -> Pose {
    route.roll_back(course.build, pose, steering)
  }

  fn may_leave_driveway(self, course: Course, pose: Pose) -> Bool {
    is_still_entering(course, pose) or is_within_overrun(course, pose, @overrun)
  }

  // A bus can't turn on the spot, so a way in that passes just ahead of its bay is seldom the short
  // one.
  fn detour(self, course: Course, point: Point) -> F64 {
    (build, along) = (course.build, Point.toward(course.bay.heading))
    offset = point - course.bay.ahead(build.wheelbase + build.nose)
    is_in_strip = 0.0 <= offset.dot(along) <= strip_depth
      and offset.dot(along.to_right()).abs() < build.turn_radius
    if is_in_strip { strip_detour } else { 0.0 }
  }

  // Backward, it's the rear axle that leads, until it has passed the entrance.
  fn feet_left(self, course: Course, distances: Distances, pose: Pose) -> F64? {
    axle = course.build.front_axle(pose)
    if is_near_entrance(course, axle) { return course.gates.map(it => it.distance_to(axle)).min() }
    (try distances.at(pose.at)) + course.build.wheelbase
  }

  // A bus that arrives starts out straight.
  fn can_end_with(self, move: Move) -> Bool { move.steering == 0.0 }
}

// With its front axle here, a bus's rear axle may still be outside the entrance.
fn is_near_entrance(course: Course, axle: Point) -> Bool {
  course.gates.any(it => it.distance_to(axle) < gate_radius + course.build.wheelbase)
}

// Where a bus comes in, its rear wheels may not have reached the driveway yet.
fn is_still_entering(course: Course, pose: Pose) -> Bool {
  axle = course.build.front_axle(pose)
  if not is_near_entrance(course, axle) { return false }
  if course.is_well_inside_gate(axle) { return true }
  wheels = course.build.wheels(pose)
  front_corners.all(it => course.site.is_paved_exactly_at(it.of(wheels)))
}

fn is_within_overrun(course: Course, pose: Pose, overrun: F64) -> Bool {
  build = course.build
  overrun > 0.0
    and pose.at.distance_to(course.bay.at) < overrun_reach_in_wheelbases * build.wheelbase
    and pose.rectangle(build.wheelbase, 0.0, build.width - 2.0 * overrun)
      .all(it => course.site.is_paved_exactly_at(it))
}
