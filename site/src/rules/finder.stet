// Proposes a way out or in for a bus, by an A* search over short moves. The search isn't trusted:
// what it finds is reviewed like a path that was drawn by hand, and it may miss a way that exists.
import ./approach
import ./bus { Build, Pose }
import ./geometry { Outline, Point, Segment }
import ./ground { Ground, Spot, on_site }
import ./hazards { straddled_curb }
import ./parking { Parked, gap_behind }
import ./path
import ./plan { Bus, Leg, Plan, WayIn, gate_radius }
import ./route { step_length }
import ./shutting_out { Arriving, does_shut_out }
import ./trip { Trip }
import ./way_in { way_in_of }
import ./way_out { way_out_of }

const steps_in_a_move = 4
const shares_of_lock = [0.0, -0.15, 0.15, -0.5, 0.5, -1.0, 1.0]

// These keep a hopeless search to about a second.
const most_tries = 4000
const most_cells = 60_000

const cell_size = 4.0

// It goes round the parked buses, to an exit that none is parked in, if it can. Otherwise the bus
// will have to wait for some.
pub fn find_path(layout: Plan, site: Ground, position: Int) -> List<Spot>? {
  require 0 <= position < layout.buses.size

  // It takes the place of the path that was drawn, so it has to be one that's accepted.
  claim if result is some(waypoints) {
    way_out_of(
      Bus { ..layout.buses[position], waypoints },
      site,
      layout.exits,
      layout.clearance,
    ).refusal is none
  }

  leaving = layout.buses[position]
  for course in courses(layout, site, position, :departure) {
    driven = course.search() else continue
    waypoints = path.simplify(leaving.build, leaving.pose(), driven).map(on_site)
    if way_out_of(Bus { ..leaving, waypoints }, site, layout.exits, layout.clearance).refusal
        is none {
      return waypoints
    }
  }

  none
}

// If the search gives a way with a warning, or none, the bus drives straight in instead, so long as
// that has no warning and makes no more buses wait.
pub fn find_way_in(layout: Plan, site: Ground, position: Int) -> WayIn? {
  require 0 <= position < layout.buses.size
  claim if result is some(found) {
    way_in_of(
      Bus { ..layout.buses[position], way_in: found },
      site,
      layout.entrances,
      layout.clearance,
    ).refusal is none
  }

  var best = search_way_in(layout, site, position), most_waiting: Int = layout.buses.size
  if best is some(searched) {
    trip = trip_in(layout, site, position, searched)
    if trip.hazards.is_empty() { return best }
    most_waiting = count_waiting(layout, position, trip)
  }

  for start in straight_starts(layout.buses[position], layout.entrances) {
    straight = WayIn { waypoints: [start], ends_in_bay: true }
    trip = trip_in(layout, site, position, straight)
    if trip.refusal is not none or not trip.hazards.is_empty() { continue }
    waiting = count_waiting(layout, position, trip)
    if waiting <= most_waiting { (best, most_waiting) = (straight, waiting - 1) }
  }

  best
}

fn trip_in(layout: Plan, site: Ground, position: Int, way: WayIn) -> Trip {
  way_in_of(Bus { ..layout.buses[position], way_in: way }, site, layout.entrances, layout.clearance)
}

// How many buses would have to wait outside for one that comes in by this trip.
fn count_waiting(layout: Plan, position: Int, trip: Trip) -> Int {
  arriving = Arriving(layout.buses[position], trip, layout.entrances)
  others = layout.buses[..position] + layout.buses[position + 1..]
  others.count(it => does_shut_out(Parked(it), arriving, layout.clearance))
}

// Some points in an entrance that are straight behind the bay's front axle. Those level with an
// entrance's middle come first. A later start passes less, so it also tries each side of each rim.
fn straight_starts(parked: Bus, entrances: [Spot]) -> List<Spot> {
  (axle, back) = (parked.build.front_axle(parked.pose()), -Point.toward(parked.heading))
  one_foot = Segment { from: axle, to: axle + back }
  rims = entrances.flat_map(it => one_foot.rim_crossings(it, gate_radius))
  middles = entrances.map(it => (it - axle).dot(back))

  // Without the grid, rounding could put a line that just touches an entrance outside it.
  (middles + rims.flat_map(feet => [feet - 0.01, feet + 0.01]) + [step_length])
    .filter(feet => feet > 0.0)
    .map(feet => on_site((axle + back * feet).snapped(1.0 / F64(1 << 30))))
    .filter(start => entrances.any(it => it.distance_to(start) <= gate_radius))
}

// The search goes back in time from the bay, so whatever it finds stops square.
fn search_way_in(layout: Plan, site: Ground, position: Int) -> WayIn? {
  require 0 <= position < layout.buses.size
  claim if result is some(found) { trip_in(layout, site, position, found).refusal is none }

  arriving = layout.buses[position]
  on_driveway = courses(layout, site, position, :arrival)

  // Some bays can't be reached without a wheel over the curb, which is only a warning.
  over_curbs = [1.0, 2.5].map(overrun => Course { ..on_driveway[on_driveway.size - 1], overrun })
  for course in on_driveway + over_curbs {
    driven = course.search() else continue

    // Its last 75 ft have too little to spare for much smoothing.
    points = approach.simplify(arriving, driven.reversed(), close_from: max(driven.size - 50, 0))
    way = WayIn { waypoints: points[..points.size - 1].map(on_site), ends_in_bay: true }
    if trip_in(layout, site, position, way).refusal is none { return way }
  }

  none
}

// The best comes first.
fn courses(layout: Plan, site: Ground, position: Int, leg: Leg) -> List<Course> {
  (own, gates) = (layout.buses[position], layout.gates(leg))
  buildings = site.regions
    .filter(it => it.surface == :building)
    .map(it => Obstacle { outline: it.outline, room: layout.clearance })
  others = layout.buses[..position] + layout.buses[position + 1..]
  parked = others.map(it => Parked(it))
  bodies = parked.map(it => {
    gap = match leg {
      :arrival => gap_behind(own.outline(), it.vehicle)
      :departure => gap_behind(it.body, own)
    }

    Obstacle { outline: it.body, room: min(gap else layout.clearance, layout.clearance) }
  })

  open_gates = gates.filter(gate => not parked.any(it => it.is_in_gate(gate)))

  around = Course {
    site,
    leg,
    build: own.build,
    bay: own.pose(),
    gates,
    obstacles: buildings + bodies,
  }

  var found: List<Course> = [around, Course { ..around, obstacles: buildings, delays: bodies }]
  if 0 < open_gates.size < gates.size { found.insert(0, Course { ..around, gates: open_gates }) }
  found
}

// A body has to keep `room` feet from it.
data Obstacle { outline: Outline, room: F64 }

// A path can't touch the `obstacles`, and pays for touching the `delays`. The `gates` are exits, or
// for an arrival, entrances. Near the bay, a wheel may go `overrun` feet past a curb.
data Course {
  site: Ground,
  leg: Leg,
  build: Build,
  bay: Pose,
  gates: List<Spot>,
  obstacles: List<Obstacle>,
  delays: List<Obstacle> = [],
  overrun: F64 = 0.0,
}

// `poses` are the steps of the move that leads here from the `parent` move.
data Move { poses: List<Pose>, steering: F64 = 0.0, cost: F64 = 0.0, parent: Int? = none }

fn Move.end(self) -> Pose { @poses[@poses.size - 1] }

// Returns where the front axle goes, from the bay on.
fn Course.search(self) -> List<Point>? {
  distances = @distances_to_gate()
  var moves = @first_moves()
  var queue = Heap<(F64, Int)>(), tried = Set<(Int, Int, Int)>()

  // The other first moves wait until the search is stuck, however far they've got.
  at_bay = @promise(distances, moves[0]) else 0.0
  for index, move in moves { queue.push((at_bay + move.cost, index), is_cheaper) }

  while tried.size < most_tries and queue.pop(is_cheaper) is some((_, index)) {
    pose = moves[index].end()

    // Even a bus that's parked at the exit needs a path, and one that arrives starts out straight.
    can_end = index > 0 and (@leg == :departure or moves[index].steering == 0.0)
    if can_end and @is_well_inside_gate(@build.front_axle(pose)) { return @track_to(moves, index) }
    if not tried.add(rough_place(pose)) { continue }
    for share in shares_of_lock {
      next = @drive(moves[index], share * path.usable_lock(@build)) else continue
      queue.push((@promise(distances, next) else continue, moves.size), is_cheaper)
      moves.push(Move { ..next, parent: index })
    }
  }

  none
}

// To park beside a curb, a bus runs its front wheels along it while its tail draws in. That's too
// gradual for the search to come upon, so it's given some such endings.
fn Course.first_moves(self) -> List<Move> {
  var moves: List<Move> = [Move { poses: [@bay] }]
  if @leg == :departure { return moves }
  for last_steering in [0.02, -0.02, 0.05, -0.05, 0.1, -0.1] {
    var parent = 0, steering = last_steering
    while steering.abs() < path.usable_lock(@build)
        and @drive(moves[parent], steering) is some(next) {
      steering = 1.15 * (@bay.heading - next.end().heading)
      moves.push(Move { ..next, parent })
      parent = moves.size - 1
    }
  }

  moves
}

// The lower it is, the sooner a move is followed up. Backward there are more dead ends to get past.
fn Course.promise(self, distances: Map<(Int, Int), F64>, move: Move) -> F64? {
  greed = if @leg == :arrival { 2.2 } else { 1.6 }
  move.cost + greed * (try @remaining(distances, move.end()))
}

// Backward, it's the rear axle that leads, until it has passed the entrance.
fn Course.remaining(self, distances: Map<(Int, Int), F64>, pose: Pose) -> F64? {
  axle = @build.front_axle(pose)
  if @leg == :departure { return estimate(distances, axle) }
  if @is_near_gate(axle) { return @gates.map(it => it.distance_to(axle)).min() }
  (try estimate(distances, pose.at)) + @build.wheelbase
}

// An arriving bus's rear axle may still be outside the entrance.
fn Course.is_near_gate(self, axle: Point) -> Bool {
  @leg == :arrival and @gates.any(it => it.distance_to(axle) < gate_radius + @build.wheelbase)
}

fn is_cheaper<T>(a: (F64, T), b: (F64, T)) -> Bool { a.0 < b.0 }

fn Course.is_well_inside_gate(self, point: Point) -> Bool {
  @gates.any(it => it.distance_to(point) < gate_radius * 0.7)
}

fn Course.track_to(self, moves: [Move], index: Int) -> List<Point> {
  earlier = moves[index].parent.map(parent => @track_to(moves, parent)) else []
  earlier + moves[index].poses.map(pose => @build.front_axle(pose))
}

// Steering costs a little, and swinging over a sidewalk costs a lot. The room that's left for
// smoothing starts from nothing, so that a bus can leave a tight bay.
fn Course.drive(self, from: Move, steering: F64) -> Move? {
  spare = min(from.cost / if @leg == :arrival { 150.0 } else { 30.0 }, 0.8)
  var poses = List<Pose>(), pose = from.end()
  var cost = from.cost + 12.0 * (steering - from.steering).abs()
  for _ in 0..steps_in_a_move {
    pose = if @leg == :arrival {
      route.roll_back(@build, pose, steering)
    } else {
      route.roll(@build, pose, steering)
    }

    body = Outline(@build.body(pose))
    if @obstacles.any(it => body.comes_within(it.outline, it.room + spare)) { return none }
    if not @has_wheels_on_driveway(pose, spare) {
      if not @may_leave_driveway(pose) { return none }
      cost += 6.0
    }

    if body.corners.any(it => @site.surface_at(it) == :sidewalk) { cost += 6.0 }
    cost += 0.6 * F64(@delays.count(it => body.comes_within(it.outline, it.room + spare)))
    cost += step_length * (1.0 + steering.abs())
    poses.push(pose)
  }

  Move { poses, steering, cost }
}

fn Course.has_wheels_on_driveway(self, pose: Pose, spare: F64) -> Bool {
  pose.rectangle(@build.wheelbase, 0.0, @build.width + 2.0 * spare)
      .all(it => @site.is_paved_exactly_at(it))
    and straddled_curb(@build, pose, @site) is none
}

fn Course.may_leave_driveway(self, pose: Pose) -> Bool {
  axle = @build.front_axle(pose)

  // Where a bus comes in, its rear wheels may not have reached the driveway yet.
  if @is_near_gate(axle)
      and (@is_well_inside_gate(axle)
        or @build.wheels(pose)[..2].all(it => @site.is_paved_exactly_at(it))) {
    return true
  }

  @overrun > 0.0
    and pose.at.distance_to(@bay.at) < 4.0 * @build.wheelbase
    and pose.rectangle(@build.wheelbase, 0.0, @build.width - 2.0 * @overrun)
      .all(it => @site.is_paved_exactly_at(it))
}

// How far each cell of open driveway is from a gate, for something that could turn on the spot.
fn Course.distances_to_gate(self) -> Map<(Int, Int), F64> {
  var distances = Map<(Int, Int), F64>(), seen = Set<(Int, Int)>()
  var queue = Heap<(F64, Point)>()
  for gate in @gates { queue.push((0.0, gate.snapped(cell_size)), is_cheaper) }
  while seen.size < most_cells and queue.pop(is_cheaper) is some((distance, point)) {
    if not seen.add(cell_of(point)) or not @is_open(point) { continue }
    distances[cell_of(point)] = distance
    for eighth in 0..8 {
      step = Point.toward((F64(eighth) * 45.0).to_radians()).snapped(1.0) * cell_size
      if not seen.has(cell_of(point + step)) {
        queue.push((distance + step.length() + @detour(point + step), point + step), is_cheaper)
      }
    }
  }

  distances
}

// A bus can't turn on the spot, so a way in that passes just ahead of its bay is seldom the short
// one.
fn Course.detour(self, point: Point) -> F64 {
  if @leg == :departure { return 0.0 }
  (along, offset) = (Point.toward(@bay.heading), point - @bay.ahead(@build.wheelbase + @build.nose))
  is_ahead = 0.0 <= offset.dot(along) <= 1.5 * cell_size
  if is_ahead and offset.dot(along.to_right()).abs() < @build.turn_radius { 500.0 } else { 0.0 }
}

// Blends the four cells round a point. With just the nearest, a path would weave from cell to cell.
fn estimate(distances: Map<(Int, Int), F64>, point: Point) -> F64? {
  (x, y) = (point.x / cell_size, point.y / cell_size)
  var total = 0.0
  for column in [x.floor(), x.floor() + 1.0] {
    for row in [y.floor(), y.floor() + 1.0] {
      share = (1.0 - (x - column).abs()) * (1.0 - (y - row).abs())
      total += share * (try distances.get((whole(column), whole(row))))
    }
  }

  total
}

fn Course.is_open(self, point: Point) -> Bool {
  @is_well_inside_gate(point)
    or (@site.is_paved_exactly_at(point) and not @obstacles.any(it => it.outline.has(point)))
}

fn cell_of(point: Point) -> (Int, Int) { (whole(point.x / cell_size), whole(point.y / cell_size)) }

// Poses that are within about 2 ft and 5° of each other count as the same.
fn rough_place(pose: Pose) -> (Int, Int, Int) {
  (
    whole(pose.at.x / 2.0),
    whole(pose.at.y / 2.0),
    whole(pose.heading.to_degrees() / 5.0).floor_mod(72),
  )
}

fn whole(x: F64) -> Int { x.round().to_int() else panic("a coordinate isn't finite") }
