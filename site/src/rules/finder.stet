// Proposes a way out for a bus, by an A* search over short moves. The search isn't trusted: what it
// finds is reviewed like a path that was drawn by hand, and it may miss a way that exists.
import ./blocks { gap_behind, is_in_exit }
import ./bus { Build, Pose }
import ./geometry { Outline, Point }
import ./ground { Ground, Spot, on_site }
import ./path
import ./plan { Bus, Plan, exit_radius }
import ./route { step_length }
import ./sweep { curb_under }
import ./trip { trip_of }

const steps_in_a_move = 4
const shares_of_lock = [0.0, -0.15, 0.15, -0.5, 0.5, -1.0, 1.0]

// These keep a hopeless search to about a second.
const most_tries = 4000
const most_cells = 60_000

const cell_size = 4.0

// It goes round the parked buses, to an exit that none is parked in, if it can. Otherwise the bus
// will have to wait for some.
pub fn find_path(layout: Plan, site: Ground, position: Int) -> List<Spot>? {
  require 0 <= position < layout.buses.size

  // It takes the place of the path that was drawn, so it has to be one that's accepted.
  claim if result is some(waypoints) {
    trip_of(
      Bus { ..layout.buses[position], waypoints },
      site,
      layout.exits,
      layout.clearance,
    ).refusal is none
  }

  leaving = layout.buses[position]
  buildings = site.regions
    .filter(it => it.surface == :building)
    .map(it => Obstacle { outline: it.outline, room: layout.clearance })
  others = layout.buses[..position] + layout.buses[position + 1..]
  bodies = others.map(it => Obstacle {
    outline: it.outline(),
    room: min(gap_behind(it.outline(), leaving) else layout.clearance, layout.clearance),
  })

  open_exits = layout.exits.filter(exit => not bodies.any(it => is_in_exit(it.outline, exit)))

  around = Course { site, build: leaving.build, exits: layout.exits, obstacles: buildings + bodies }

  var courses: List<Course> = [around, Course { ..around, obstacles: buildings, delays: bodies }]
  if 0 < open_exits.size < layout.exits.size {
    courses.insert(0, Course { ..around, exits: open_exits })
  }

  for course in courses {
    driven = course.search(leaving.pose()) else continue
    waypoints = path.simplify(leaving.build, leaving.pose(), driven).map(on_site)
    if trip_of(Bus { ..leaving, waypoints }, site, layout.exits, layout.clearance).refusal is none {
      return waypoints
    }
  }

  none
}

// A body has to keep `room` feet from it.
data Obstacle { outline: Outline, room: F64 }

// A path can't touch the `obstacles`, and pays for touching the `delays`.
data Course {
  site: Ground,
  build: Build,
  exits: List<Spot>,
  obstacles: List<Obstacle>,
  delays: List<Obstacle> = [],
}

// `poses` are the steps of the move that leads here from the `parent` move.
data Move { poses: List<Pose>, steering: F64 = 0.0, cost: F64 = 0.0, parent: Int? = none }

fn Move.end(self) -> Pose { @poses[@poses.size - 1] }

// Returns where the front axle goes.
fn Course.search(self, start: Pose) -> List<Point>? {
  distances = @distances_to_exit()
  var moves: List<Move> = [Move { poses: [start] }]
  var queue = Heap<(F64, Int)>(), tried = Set<(Int, Int, Int)>()
  queue.push((0.0, 0), is_cheaper)
  while tried.size < most_tries and queue.pop(is_cheaper) is some((_, index)) {
    pose = moves[index].end()

    // Even a bus that's parked at the exit needs a path.
    if index > 0 and @is_out(@build.front_axle(pose)) { return @track_to(moves, index) }
    if not tried.add(rough_place(pose)) { continue }
    for share in shares_of_lock {
      next = @drive(moves[index], share * path.usable_lock(@build)) else continue
      remaining = estimate(distances, @build.front_axle(next.end())) else continue
      queue.push((next.cost + 1.6 * remaining, moves.size), is_cheaper)
      moves.push(Move { ..next, parent: index })
    }
  }

  none
}

fn is_cheaper<T>(a: (F64, T), b: (F64, T)) -> Bool { a.0 < b.0 }

fn Course.is_out(self, point: Point) -> Bool {
  @exits.any(exit => exit.distance_to(point) < exit_radius * 0.7)
}

fn Course.track_to(self, moves: [Move], index: Int) -> List<Point> {
  earlier = moves[index].parent.map(parent => @track_to(moves, parent)) else []
  earlier + moves[index].poses.map(pose => @build.front_axle(pose))
}

// Steering costs a little, and swinging over a sidewalk costs a lot. The room that's left for
// smoothing starts from nothing, so that a bus can leave a tight bay.
fn Course.drive(self, from: Move, steering: F64) -> Move? {
  spare = min(from.cost / 30.0, 0.8)
  var poses = List<Pose>(), pose = from.end()
  var cost = from.cost + 12.0 * (steering - from.steering).abs()
  for _ in 0..steps_in_a_move {
    pose = route.roll(@build, pose, steering)
    body = Outline(@build.body(pose))
    if @obstacles.any(it => body.comes_within(it.outline, it.room + spare)) { return none }
    wheels = pose.rectangle(@build.wheelbase, 0.0, @build.width + 2.0 * spare)
    if not wheels.all(it => @site.is_paved(it)) { return none }
    if curb_under(@build, pose, @site) is not none { return none }
    if body.corners.any(it => @site.surface_at(it) == :sidewalk) { cost += 6.0 }
    cost += 0.6 * F64(@delays.count(it => body.comes_within(it.outline, it.room + spare)))
    cost += step_length * (1.0 + steering.abs())
    poses.push(pose)
  }

  Move { poses, steering, cost }
}

// How far each cell of open driveway is from an exit, for something that could turn on the spot.
fn Course.distances_to_exit(self) -> Map<(Int, Int), F64> {
  var distances = Map<(Int, Int), F64>(), seen = Set<(Int, Int)>()
  var queue = Heap<(F64, Point)>()
  for exit in @exits { queue.push((0.0, exit.snapped(cell_size)), is_cheaper) }
  while seen.size < most_cells and queue.pop(is_cheaper) is some((distance, point)) {
    if not seen.add(cell_of(point)) or not @is_open(point) { continue }
    distances[cell_of(point)] = distance
    for eighth in 0..8 {
      step = Point.toward((F64(eighth) * 45.0).to_radians()).snapped(1.0) * cell_size
      if not seen.has(cell_of(point + step)) {
        queue.push((distance + step.length(), point + step), is_cheaper)
      }
    }
  }

  distances
}

// Blends the four cells round a point. With just the nearest, a path would weave from cell to cell.
fn estimate(distances: Map<(Int, Int), F64>, point: Point) -> F64? {
  (x, y) = (point.x / cell_size, point.y / cell_size)
  var total = 0.0
  for column in [x.floor(), x.floor() + 1.0] {
    for row in [y.floor(), y.floor() + 1.0] {
      share = (1.0 - (x - column).abs()) * (1.0 - (y - row).abs())
      total += share * (try distances.get((whole(column), whole(row))))
    }
  }

  total
}

fn Course.is_open(self, point: Point) -> Bool {
  @is_out(point) or (@site.is_paved(point) and not @obstacles.any(it => it.outline.has(point)))
}

fn cell_of(point: Point) -> (Int, Int) { (whole(point.x / cell_size), whole(point.y / cell_size)) }

// Poses that are within about 2 ft and 5° of each other count as the same.
fn rough_place(pose: Pose) -> (Int, Int, Int) {
  (
    whole(pose.at.x / 2.0),
    whole(pose.at.y / 2.0),
    whole(pose.heading.to_degrees() / 5.0).floor_mod(72),
  )
}

fn whole(x: F64) -> Int { x.round().to_int() else panic("a coordinate isn't finite") }
