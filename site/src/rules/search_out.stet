// The search for a way out. It drives forward from the bay, with every wheel on the driveway.
import ./bus { Pose }
import ./geometry { Point }
import ./route
import ./search { Course, Distances, Move, Tactics }

// Where the front axle goes, from the bay to an exit.
pub fn search_way_out(course: Course) -> List<Point>? { course.search(Outbound {}) }

data Outbound {}

Outbound is Tactics {
  greed = 1.6
  cost_per_spare_foot = 30.0

  fn first_moves(self, course: Course) -> List<Move> { [Move { poses: [course.bay] }] }

  fn roll(self, course: Course, pose: Pose, steering: F64) -> Pose {
    route.roll(course.build, pose, steering)
  }

  fn may_leave_driveway(self, _course: Course, _pose: Pose) -> Bool { false }

  fn detour(self, _course: Course, _point: Point) -> F64 { 0.0 }

  fn feet_left(self, course: Course, distances: Distances, pose: Pose) -> F64? {
    distances.at(course.build.front_axle(pose))
  }

  fn can_end_with(self, _move: Move) -> Bool { true }
}
