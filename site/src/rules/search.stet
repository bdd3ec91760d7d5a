// An A* search from a bay to a gate, in short moves that the bus can steer. search_out.stet and
// search_in.stet each give it one leg's tactics, and finder.stet says what's done with its answer.
import ./bus { Build, Pose }
import ./geometry { Outline, Point }
import ./ground { Ground, Spot }
import ./hazards { straddled_curb }
import ./path
import ./plan { gate_radius }
import ./route { step_length }

const steps_in_a_move = 4
const shares_of_lock = [0.0, -0.15, 0.15, -0.5, 0.5, -1.0, 1.0]

// These keep a hopeless search to about a second.
const most_tries = 4000
const most_cells = 60_000

pub const cell_size = 4.0

// Costs are in feet of straight driving. The first is for each radian that the wheels are turned
// between two moves, and the others are for each step.
const steering_cost = 12.0
const off_driveway_cost = 6.0
const sidewalk_cost = 6.0
const delay_cost = 0.6

// The track is smoothed afterward, so the search leaves up to this many feet round the bus, and
// goes on until it's this near to the middle of a gate.
const most_spare = 0.8
const goal_radius = gate_radius * 0.7

// A body has to keep `room` feet from it.
pub data Obstacle { outline: Outline, room: F64 }

// A bus can't touch the `obstacles`, and pays for touching the `delays`. The `gates` are exits for
// a way out, and entrances for a way in.
pub data Course {
  site: Ground,
  build: Build,
  bay: Pose,
  gates: List<Spot>,
  obstacles: List<Obstacle>,
  delays: List<Obstacle> = [],
}

// `poses` are the steps of the move that leads here from the `parent` move.
pub data Move { poses: List<Pose>, steering: F64 = 0.0, cost: F64 = 0.0, parent: Int? = none }

pub fn Move.end(self) -> Pose { @poses[@poses.size - 1] }

// All that differs between the two legs' searches.
pub trait Tactics {
  // What the feet that are left count for, against the cost so far. More finds a way sooner.
  const greed: F64

  // The room to spare starts from nothing, so that a tight bay can be used. It grows by a foot for
  // this much cost.
  const cost_per_spare_foot: F64

  // The first of these is to stand in the bay.
  first_moves(self, course: Course) -> List<Move>

  // One step farther from the bay.
  roll(self, course: Course, pose: Pose, steering: F64) -> Pose

  may_leave_driveway(self, course: Course, pose: Pose) -> Bool

  // What's added to the distance of a way that goes through this point.
  detour(self, course: Course, point: Point) -> F64

  feet_left(self, course: Course, distances: Distances, pose: Pose) -> F64?

  // Whether this can be the move that reaches the gate.
  can_end_with(self, move: Move) -> Bool
}

// Returns where the front axle goes, from the bay on.
pub fn Course.search<T: Tactics>(self, tactics: T) -> List<Point>? {
  distances = @distances_to_gate(tactics)
  var moves = tactics.first_moves(self)
  var queue = Heap<(F64, Int)>(), tried = Set<(Int, Int, Int)>()

  // The other first moves wait until the search is stuck, however far they've got.
  at_bay = @promise(tactics, distances, moves[0]) else 0.0
  for index, move in moves { queue.push((at_bay + move.cost, index), is_cheaper) }

  while tried.size < most_tries and queue.pop(is_cheaper) is some((_, index)) {
    pose = moves[index].end()

    // Even a bus that's parked at a gate has to move.
    can_end = index > 0 and tactics.can_end_with(moves[index])
    if can_end and @is_well_inside_gate(@build.front_axle(pose)) { return @track_to(moves, index) }
    if not tried.add(rough_place(pose)) { continue }
    for share in shares_of_lock {
      next = @drive(tactics, moves[index], share * path.usable_lock(@build)) else continue
      queue.push((@promise(tactics, distances, next) else continue, moves.size), is_cheaper)
      moves.push(Move { ..next, parent: index })
    }
  }

  none
}

// The lower it is, the sooner a move is followed up.
fn Course.promise<T: Tactics>(self, tactics: T, distances: Distances, move: Move) -> F64? {
  move.cost + T.greed * (try tactics.feet_left(self, distances, move.end()))
}

fn is_cheaper<T>(a: (F64, T), b: (F64, T)) -> Bool { a.0 < b.0 }

pub fn Course.is_well_inside_gate(self, point: Point) -> Bool {
  @gates.any(it => it.distance_to(point) < goal_radius)
}

fn Course.track_to(self, moves: [Move], index: Int) -> List<Point> {
  earlier = moves[index].parent.map(parent => @track_to(moves, parent)) else []
  earlier + moves[index].poses.map(pose => @build.front_axle(pose))
}

// The move that follows `from` with the wheels held still. It's none if the bus can't go there.
pub fn Course.drive<T: Tactics>(self, tactics: T, from: Move, steering: F64) -> Move? {
  spare = min(from.cost / T.cost_per_spare_foot, most_spare)
  var poses = List<Pose>(), pose = from.end()
  var cost = from.cost + steering_cost * (steering - from.steering).abs()
  for _ in 0..steps_in_a_move {
    pose = tactics.roll(self, pose, steering)
    body = Outline(@build.body(pose))
    if @obstacles.any(it => body.comes_within(it.outline, it.room + spare)) { return none }
    if not @has_wheels_on_driveway(pose, spare) {
      if not tactics.may_leave_driveway(self, pose) { return none }
      cost += off_driveway_cost
    }

    if body.corners.any(it => @site.surface_at(it) == :sidewalk) { cost += sidewalk_cost }
    cost += delay_cost * F64(@delays.count(it => body.comes_within(it.outline, it.room + spare)))
    cost += step_length * (1.0 + steering.abs())
    poses.push(pose)
  }

  Move { poses, steering, cost }
}

fn Course.has_wheels_on_driveway(self, pose: Pose, spare: F64) -> Bool {
  pose.rectangle(@build.wheelbase, 0.0, @build.width + 2.0 * spare)
      .all(it => @site.is_paved_exactly_at(it))
    and straddled_curb(@build, pose, @site) is none
}

// Poses that are within about 2 ft and 5° of each other count as the same.
fn rough_place(pose: Pose) -> (Int, Int, Int) {
  (
    whole(pose.at.x / 2.0),
    whole(pose.at.y / 2.0),
    whole(pose.heading.to_degrees() / 5.0).floor_mod(72),
  )
}

// How far each cell of open driveway is from a gate, for something that could turn on the spot.
pub type Distances { cells: Map<(Int, Int), F64> }

fn Course.distances_to_gate(self, tactics: any Tactics) -> Distances {
  var cells = Map<(Int, Int), F64>(), seen = Set<(Int, Int)>()
  var queue = Heap<(F64, Point)>()
  for gate in @gates { queue.push((0.0, gate.snapped(cell_size)), is_cheaper) }
  while seen.size < most_cells and queue.pop(is_cheaper) is some((distance, point)) {
    if not seen.add(cell_of(point)) or not @is_open(point) { continue }
    cells[cell_of(point)] = distance
    for eighth in 0..8 {
      step = Point.toward((F64(eighth) * 45.0).to_radians()).snapped(1.0) * cell_size
      next = point + step
      if not seen.has(cell_of(next)) {
        queue.push((distance + step.length() + tactics.detour(self, next), next), is_cheaper)
      }
    }
  }

  Distances { cells }
}

fn Course.is_open(self, point: Point) -> Bool {
  @is_well_inside_gate(point)
    or (@site.is_paved_exactly_at(point) and not @obstacles.any(it => it.outline.has(point)))
}

// Blends the four cells round a point. With just the nearest, a path would weave from cell to cell.
pub fn Distances.at(self, point: Point) -> F64? {
  (x, y) = (point.x / cell_size, point.y / cell_size)
  var total = 0.0
  for column in [x.floor(), x.floor() + 1.0] {
    for row in [y.floor(), y.floor() + 1.0] {
      share = (1.0 - (x - column).abs()) * (1.0 - (y - row).abs())
      total += share * (try @cells.get((whole(column), whole(row))))
    }
  }

  total
}

fn cell_of(point: Point) -> (Int, Int) { (whole(point.x / cell_size), whole(point.y / cell_size)) }

fn whole(x: F64) -> Int { x.round().to_int() else panic("a coordinate isn't finite") }
