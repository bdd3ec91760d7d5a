// Whole plans against a slow, plain model. It takes each bus's track from the review, and then has
// its own way of moving the bus, placing its body and measuring a gap.
import ./bus { Measurements, Model }
import ./geometry { Point, shortest_turn }
import ./ground { Corner, Shape, Surface, on_site }
import ./hazards { Danger }
import ./lots { pavement }
import ./path
import ./plan { Bus, Plan, WayIn }
import ./review { Review }
import ./timetable { Timetable }
import ./trip { Trip }
import ../words
import ./approach
import ./easing

// How far the model and the review may differ, in feet. The model moves in small jumps, and the
// review's sweep is a little too large in a turn.
const too_near = 0.02
const too_far = 0.15

// A bus, by its front axle.
data Body { build: Measurements, x: F64, y: F64, heading: F64 }

fn Body.corners(self) -> List<(F64, F64)> {
  (front, rear, half) = (@build.nose, @build.nose - @build.length, @build.width / 2.0)
  (east, south) = (@heading.cos(), @heading.sin())
  [(front, half), (front, -half), (rear, -half), (rear, half)].map(
    ((ahead, right)) => (@x + east * ahead - south * right, @y + south * ahead + east * right)
  )
}

// Each of the other's corners, as feet ahead of this body's middle and feet to its right.
fn Body.view_of(self, other: Body) -> List<(F64, F64)> {
  (east, south, back) = (@heading.cos(), @heading.sin(), @build.length / 2.0 - @build.nose)
  other.corners().map(
    ((x, y)) => ((x - @x) * east + (y - @y) * south + back, (y - @y) * east - (x - @x) * south)
  )
}

// Two rectangles overlap unless one is wholly past a side of the other. Then a corner is nearest.
fn gap_between(one: Body, other: Body) -> F64 {
  var is_apart = false, least = F64.infinity()
  for (build, seen) in [(one.build, one.view_of(other)), (other.build, other.view_of(one))] {
    (long, wide) = (build.length / 2.0, build.width / 2.0)
    for sign in [1.0, -1.0] {
      if seen.all(it => it.0 * sign > long) or seen.all(it => it.1 * sign > wide) {
        is_apart = true
      }
    }

    for (ahead, right) in seen {
      least = min(least, max(ahead.abs() - long, 0.0).hypot(max(right.abs() - wide, 0.0)))
    }
  }

  if is_apart { least } else { 0.0 }
}

// The front axle is towed along the track, and the rear one is dragged straight toward it.
fn towed(parked: Bus, track: [Point], from: Point? = none) -> List<Body> {
  var rear = ((from else parked.at).x, (from else parked.at).y)
  var bodies = List<Body>()
  for i in 1..track.size {
    for n in 0..=200 {
      share = F64(n) / 200.0
      x = track[i - 1].x * (1.0 - share) + track[i].x * share
      y = track[i - 1].y * (1.0 - share) + track[i].y * share
      heading = (y - rear.1).atan2(x - rear.0)
      rear =
        (x - heading.cos() * parked.build.wheelbase, y - heading.sin() * parked.build.wheelbase)
      if n % 20 == 0 { bodies.push(Body { build: parked.build, x, y, heading }) }
    }
  }

  bodies
}

// A bus on a crowded field, and how far to the right its way out is sketched.
data Sketch { model: Model, x: i8, y: i8, degrees: u16, aside: i8 }

fn field(sketches: [Sketch], tenths: u8) -> Plan {
  var layout = Plan { ..Plan.empty(), shapes: [pavement()], clearance: F64(tenths % 50 + 1) / 10.0 }
  for i, sketch in sketches {
    middle = Point(F64(i % 2) * 55.0 + F64(sketch.x) / 8.0, F64(i / 2) * 45.0 + F64(sketch.y) / 8.0)
    add_sketch(edit layout, sketch, middle)
  }

  layout
}

fn add_sketch(edit layout: Plan, sketch: Sketch, middle: Point) {
  var parked = Bus(
    layout.unused_name(),
    sketch.model.build(),
    middle,
    F64(sketch.degrees).to_radians(),
    bay: layout.unused_letter(),
  )
  end = parked.pose().ahead(110.0) + Point.toward(parked.heading).to_right() * F64(sketch.aside)
  parked.waypoints = path.fit(parked.build, parked.pose(), [end]).map(on_site)
  layout.exits.push(on_site(end))
  layout.buses.push(parked)
}

fn Body.distance_to(self, point: Point) -> F64 {
  speck = Measurements { ..@build, length: 0.0, width: 0.0, nose: 0.0 }
  gap_between(self, Body { build: speck, x: point.x, y: point.y, heading: 0.0 })
}

// Whether a drive has to wait for a parked bus. It's none if that's too close to call.
fn has_to_wait(layout: Plan, drive: [Body], parked: Body) -> Bool? {
  end = drive[drive.size - 1]
  exits = layout.exits.filter(it => (it.x - end.x).hypot(it.y - end.y) <= 20.0)
  if exits.any(it => parked.distance_to(it) < 20.0 - 1e-6) { return true }

  gaps = drive.map(it => gap_between(it, parked))
  least = gaps.min() else panic("no drive")
  if least == 0.0 { return true }
  if least <= allowed_gap(layout, drive[0], parked) - too_near { return true }
  if least >= layout.clearance + too_far { return false }

  // It's behind, and the drive starts by moving away and never comes back near it.
  is_leaving = gap_between(just_after_start(drive), parked) > gaps[0]
    and gaps[10..].all(it => it > gaps[0] + too_far)
  if drive[0].has_behind(parked) and gaps[0] > too_near and is_leaving { false } else { none }
}

// A tail that swings toward a bus may only come nearer to it for the first fraction of an inch.
fn just_after_start(drive: [Body]) -> Body {
  (from, to) = (drive[0], drive[1])
  Body {
    ..from,
    x: from.x + (to.x - from.x) / 1000.0,
    y: from.y + (to.y - from.y) / 1000.0,
    heading: from.heading + shortest_turn(to.heading - from.heading) / 1000.0,
  }
}

fn Body.has_behind(self, other: Body) -> Bool {
  @view_of(other).all(((ahead, _)) => ahead <= -@build.length / 2.0 + 1e-9)
}

// How near a bus that leaves from `bay` may come to a parked one.
fn allowed_gap(layout: Plan, bay: Body, parked: Body) -> F64 {
  if bay.has_behind(parked) {
    min(gap_between(bay, parked), layout.clearance)
  } else {
    layout.clearance
  }
}

fn expect_waits_as_modeled(layout: Plan) {
  found = Review.of_departures(layout)
  expect found.trips.all(it => it.refusal is none)
  drives = found.positions().map(i => towed(layout.buses[i], found.trips[i].track))
  for leaving, drive in drives {
    for other in found.positions() {
      if other != leaving and has_to_wait(layout, drive, drives[other][0]) is some(waits) {
        expect found.blockers[leaving].has(other) == waits
      }
    }
  }
}

test "a bus waits for just those that are in its way or its exit" (
  sketches: [Sketch; 4],
  tenths: u8,
) {
  expect_waits_as_modeled(field(sketches, tenths))
}

test "so it does for a bus that's parked near the end of its path, among several exits" (
  sketches: [Sketch; 2],
  place: (i8, i8),
  exits: [(i8, i8); 2],
) {
  var layout = field(sketches[..1], 10)
  end = layout.exits[0]
  add_sketch(edit layout, sketches[1], end + Point(F64(place.0), F64(place.1)) / 3.0)
  for (x, y) in exits {
    layout.exits.push(on_site(end + Point(F64(x), F64(y)) / 5.0))
  }

  expect_waits_as_modeled(layout)
}

// The second bus's nose is from 1 ft ahead of the first's rear bumper to 4 ft behind it. It may be
// in the next lane, or at an angle.
data Follower { model: Model, back: u8, aside: i8, degrees: i8 }

fn close_pair(sketch: Sketch, follower: Follower, tenths: u8) -> Plan {
  var layout = field([sketch], tenths)
  front = copy layout.buses[0]
  nose = front.pose().ahead(1.0 - front.build.tail() - F64(follower.back) / 51.0)
    + Point.toward(front.heading).to_right() * (F64(follower.aside) / 12.0)
  degrees = sketch.degrees % 360 + u16(360 + Int(follower.degrees) / 4)
  middle = nose - Point.toward(F64(degrees).to_radians()) * (follower.model.build().length / 2.0)
  add_sketch(edit layout, Sketch { ..sketch, model: follower.model, degrees }, middle)
  layout
}

test "so it does for a bus that's parked close behind, however the one in front turns" (
  sketch: Sketch,
  follower: Follower,
  tenths: u8,
) {
  expect_waits_as_modeled(close_pair(sketch, follower, tenths))
}

test "a tail that swings a hair nearer to a bus that's behind and beside it has to wait" {
  sketch = Sketch { model: :transit, x: 0, y: 0, degrees: 0, aside: 23 }
  layout = close_pair(sketch, Follower { model: :transit, back: 80, aside: -97, degrees: -32 }, 1)
  expect Review.of_departures(layout).blockers[0] == [1]
  expect_waits_as_modeled(layout)
}

test "any rehearsal keeps the clearance between all the buses" (sketches: [Sketch; 4], tenths: u8) {
  expect_safe_rehearsal(field(sketches, tenths))
}

test "a rehearsal brings a bus no nearer to one that's still parked close behind it" (
  sketch: Sketch,
  follower: Follower,
  tenths: u8,
) {
  expect_safe_rehearsal(close_pair(sketch, follower, tenths))
}

// Every order of `left` that sends no bus while one that blocks it is still parked.
fn workable_orders(blockers: [List<Int>], left: [Int]) -> List<List<Int>> {
  if left.is_empty() { return [[]] }
  left.filter(i => not blockers[i].any(it => left.has(it))).flat_map(first => {
    workable_orders(blockers, left.filter(it => it != first)).map(rest => [first] + rest)
  })
}

test "ticked buses leave as early as any order allows, by letter, and the rehearsal is still safe" (
  sketches: [Sketch; 4],
  ticks: [Bool; 4],
  tenths: u8,
) {
  var layout = field(sketches, tenths)
  for i, letter in ["AA", "M", "Z", "K"] { layout.buses[i].bay = letter }
  plain = Review.of_departures(layout)
  for i, is_ticked in ticks { layout.buses[i].leaves_first = is_ticked }
  :order(usual) = plain.verdict else {
    expect Review.of_departures(layout).verdict == plain.verdict
    return
  }

  wished = [3, 1, 2, 0].filter(it => ticks[it]) + usual.filter(it => not ticks[it])
  best = workable_orders(plain.blockers, usual)
    .min_by(turns => wished.map(it => turns.find(it) else panic("a bus has no turn")))
  expect Review.of_departures(layout).verdict == :order(best else panic("there's no order"))
  expect_safe_rehearsal(layout)
}

fn body_of(vehicle: Bus, pose: bus.Pose) -> Body {
  axle = vehicle.build.front_axle(pose)
  Body { build: vehicle.build, x: axle.x, y: axle.y, heading: pose.heading }
}

fn expect_safe_rehearsal(layout: Plan) {
  found = Review.of_departures(layout)
  :order(turns) = found.verdict else return
  bays = layout.buses.map(it => body_of(it, it.pose()))
  times = Timetable.of(found, turns, layout.clearance)
  for third in 0..times.steps * 3 {
    // Each is a bus whose turn is earlier, as it was parked and as it is now.
    var earlier = List<(Body, Body)>()
    for i in turns {
      place = times.whereabouts(i, found.trips[i].route.poses, F64(third) / 3.0)
      body = match place {
        :parked => bays[i]
        :driving(pose) => body_of(layout.buses[i], pose)
        :gone => continue
      }

      for (bay, other) in earlier {
        allowed = if place == :parked { allowed_gap(layout, bay, body) } else { layout.clearance }
        expect gap_between(body, other) > allowed - too_near
      }

      earlier.push((bays[i], body))
    }
  }
}

// A rectangle of 1 to 8 ft each way, within 13 ft of some part of a bus on its way out.
data Island { when: u8, back: u8, aside: i8, length: u8, width: u8, degrees: u8 }

fn Island.beside(self, drive: [Body]) -> Body {
  passing = drive[(drive.size - 1) * Int(@when) / 255]
  (back, aside) = (F64(@back) / 255.0 * passing.build.length, F64(@aside) / 10.0)
  (east, south) = (passing.heading.cos(), passing.heading.sin())
  (length, width) = (F64(@length % 8 + 1), F64(@width % 8 + 1))
  Body {
    build: Measurements { ..passing.build, length, width, nose: length / 2.0 },
    x: passing.x - east * back - south * aside,
    y: passing.y - south * back + east * aside,
    heading: F64(@degrees).to_radians(),
  }
}

fn trip_with(surface: Surface, island: Body, take layout: Plan) -> Trip {
  corners = island.corners().map(((x, y)) => Corner { at: on_site(Point(x, y)), radius: 0.0 })
  layout.shapes.push(Shape { surface, corners })
  Review.of_departures(layout).trips[0]
}

fn hazards_with(surface: Surface, island: Body, layout: Plan) -> List<Danger> {
  trip_with(surface, island, layout).hazards.map(it => it.danger)
}

// Whether this part of the bus passes over the island. It's none if that's too close to call.
fn passes_over(part: Measurements, drive: [Body], island: Body) -> Bool? {
  core = Measurements {
    ..part,
    length: part.length - 2.0 * too_far,
    width: part.width - 2.0 * too_far,
    nose: part.nose - too_far,
  }

  if drive.any(it => gap_between(Body { ..it, build: core }, island) == 0.0) { return true }
  if drive.all(it => gap_between(Body { ..it, build: part }, island) > too_far) { return false }
  none
}

test "a bus is warned of a sidewalk just when some of its body passes over it" (
  sketch: Sketch,
  island: Island,
) {
  layout = field([sketch], 10)
  drive = towed(layout.buses[0], Review.of_departures(layout).trips[0].track)
  is_over = passes_over(layout.buses[0].build, drive, island.beside(drive)) else return
  warnings = hazards_with(:sidewalk, island.beside(drive), layout).map(words.danger)
  expect warnings.any(it => it.contains("sidewalk")) == is_over
}

test "a bus is warned of a lawn just when it passes under the wheels or between them" (
  sketch: Sketch,
  island: Island,
) {
  layout = field([sketch], 10)
  drive = towed(layout.buses[0], Review.of_departures(layout).trips[0].track)
  build: Measurements = layout.buses[0].build
  chassis = Measurements { ..build, length: build.wheelbase, nose: 0.0 }
  is_over = passes_over(chassis, drive, island.beside(drive)) else return
  expect hazards_with(:lawn, island.beside(drive), layout).is_empty() != is_over
}

// The first place where the front axle is on the island, and outside every exit's circle. Both
// have to be so by `margin` feet, which may be less than nothing.
fn first_astray(track: [Point], island: Body, exits: [Point], margin: F64) -> Point? {
  (east, south) = (island.heading.cos(), island.heading.sin())
  for i in 1..track.size {
    for n in 0..=200 {
      axle = track[i - 1] + (track[i] - track[i - 1]) * (F64(n) / 200.0)
      (x, y) = (axle.x - island.x, axle.y - island.y)
      if (x * east + y * south).abs() < island.build.length / 2.0 - margin
          and (y * east - x * south).abs() < island.build.width / 2.0 - margin
          and exits.all(it => (it.x - axle.x).hypot(it.y - axle.y) > 20.0 + margin) {
        return axle
      }
    }
  }

  none
}

test "a path is refused just when its white line is off the driveway away from every exit" (
  sketch: Sketch,
  island: Island,
  is_lawn: Bool,
  exit: (u16, u8),
) {
  var layout = field([sketch], 10)
  track = Review.of_departures(layout).trips[0].track

  // The island is near the white line, and the rim of a second exit is near the island.
  placed =
    Island { ..island, back: 0, aside: island.aside / 4 }.beside(towed(layout.buses[0], track))
  to_exit = Point.toward(F64(exit.0).to_radians()) * (17.0 + F64(exit.1) / 20.0)
  layout.exits.push(on_site(Point(placed.x, placed.y) + to_exit))

  found = trip_with(if is_lawn { :lawn } else { :sidewalk }, placed, layout)
  if first_astray(track, placed, layout.exits, 0.01) is some(latest) {
    expect found.refusal is some(:leaves_driveway(at))
      and track[0].distance_to(at) <= track[0].distance_to(latest)
  }

  if found.refusal is not none {
    expect found.refusal is some(:leaves_driveway(at))
      and first_astray(track, placed, layout.exits, -0.01) is some(earliest)
      and track[0].distance_to(at) > track[0].distance_to(earliest) - 0.01
  }
}

test "a path is refused just when it passes a building closer than the clearance" (
  sketch: Sketch,
  island: Island,
  tenths: u8,
) {
  layout = field([sketch], tenths)
  drive = towed(layout.buses[0], Review.of_departures(layout).trips[0].track)
  building = island.beside(drive)
  gap = drive.map(it => gap_between(it, building)).min() else panic("no drive")
  refusal = trip_with(:building, building, layout).refusal
  if gap <= layout.clearance - too_near { expect refusal is not none }
  if gap >= layout.clearance + too_far { expect refusal is none }
}

// A bus that comes in starts with its rear axle straight behind the line's first step.
fn towed_in(arriving: Bus, track: [Point]) -> List<Body> {
  back = (track[0] - track[1]) / (track[0].x - track[1].x).hypot(track[0].y - track[1].y)
  towed(arriving, track, from: track[0] + back * arriving.build.wheelbase)
}

// Each bus is dragged in from an entrance of its own, behind it and `aside` to the right.
fn with_ways_in(take layout: Plan, asides: [i8]) -> Plan {
  for i, aside in asides {
    parked = copy layout.buses[i]
    start =
      parked.pose().ahead(-90.0) + Point.toward(parked.heading).to_right() * (F64(aside) / 2.0)
    layout.entrances.push(on_site(start))
    layout.buses[i].way_in = approach.fit(parked, [start, parked.middle()])
    layout.buses[i].way_in = easing.eased(layout, i)
  }

  layout
}

// Whether a bus that's `parked` would shut out the one that drives to `bay`. It's none if that's
// too close to call.
fn shuts_out(layout: Plan, parked: Body, drive: [Body], bay: Body) -> Bool? {
  entrances = layout.entrances.filter(it => (it.x - drive[0].x).hypot(it.y - drive[0].y) <= 20.0)
  if entrances.any(it => parked.distance_to(it) < 20.0 - 1e-6) { return true }

  gaps = drive.map(it => gap_between(it, parked))
  (least, last) = (gaps.min() else panic("no drive"), gaps[gaps.size - 1])
  if least == 0.0 or gap_between(bay, parked) == 0.0 { return true }
  if least >= layout.clearance + too_far and gap_between(bay, parked) > too_near { return false }
  if not parked.has_behind(bay) {
    return if least <= layout.clearance - too_near { true } else { none }
  }

  if least <= min(last, layout.clearance) - too_near { return true }

  // It closes in all through its last step, and was never as near before that.
  is_closing =
    gaps[gaps.size - 2] > last + 0.05 and gaps[..gaps.size - 10].all(it => it > last + too_far)
  if is_closing and min(last, gap_between(bay, parked)) > too_near { false } else { none }
}

fn expect_arrivals_as_modeled(layout: Plan) {
  found = Review.of_arrivals(layout)
  expect found.trips.all(it => it.refusal is none)
  bays = layout.buses.map(it => body_of(it, it.pose()))
  for arriving, trip in found.trips {
    drive = towed_in(layout.buses[arriving], trip.track)
    for other, parked in bays {
      if other != arriving and shuts_out(layout, parked, drive, bays[arriving]) is some(waits) {
        expect found.blockers[other].has(arriving) == waits
      }
    }
  }

  var turns = List<Int>()
  for _ in bays {
    can_come =
      found.positions().filter(i => not turns.has(i) and found.blockers[i].all(it => turns.has(it)))
    turns.push(can_come.min_by(i => layout.buses[i].bay[..]) else break)
  }

  if turns.size < bays.size {
    expect found.verdict is :circles(_)
  } else {
    expect found.verdict == :order(turns)
  }
}

test "a bus waits outside for just those that it would shut out, and the earliest letter goes first" (
  sketches: [Sketch; 4],
  asides: [i8; 4],
  tenths: u8,
) {
  layout = with_ways_in(field(sketches, tenths), asides)
  expect_arrivals_as_modeled(Plan { ..layout, buses: layout.buses.reversed() })
}

test "so it does where one bay is close behind another" (
  sketch: Sketch,
  follower: Follower,
  asides: [i8; 2],
  tenths: u8,
) {
  expect_arrivals_as_modeled(with_ways_in(close_pair(sketch, follower, tenths), asides))
}

test "a bus may stop with its side by another's rear corner, on the inside of its turn" {
  sketch = Sketch { model: :conventional, x: 0, y: 0, degrees: 0, aside: 0 }
  follower = Follower { model: :transit, back: 134, aside: 93, degrees: 96 }
  layout = with_ways_in(close_pair(sketch, follower, 1), [0, -3])
  expect Review.of_arrivals(layout).blockers[0] == []
  expect_arrivals_as_modeled(layout)
}

test "a way in is refused just when a corner stops more than 6 in from its own" (
  sketch: Sketch,
  end: (i8, i8),
) {
  var layout = field([sketch], 10)
  parked = copy layout.buses[0]
  start = on_site(
    parked.pose().ahead(-80.0)
      + Point.toward(parked.heading).to_right() * (F64(sketch.aside) / 64.0)
  )
  stop = parked.build.front_axle(parked.pose()) + Point(F64(end.0), F64(end.1)) / 250.0
  layout.entrances = [start]
  layout.buses[0].way_in = WayIn { waypoints: [start, on_site(stop)] }
  trip = Review.of_arrivals(layout).trips[0]
  body = towed_in(parked, trip.track).last() else panic("no drive")
  var worst = 0.0
  for i, (x, y) in body_of(parked, parked.pose()).corners() {
    worst = max(worst, (body.corners()[i].0 - x).hypot(body.corners()[i].1 - y))
  }

  if (worst - 0.5).abs() > 0.001 {
    expect trip.refusal == if worst > 0.5 { :misses_bay } else { none }
  }
}

test "a rehearsal of the arrival keeps the clearance, except where a bus pulls up behind another" (
  sketches: [Sketch; 4],
  asides: [i8; 4],
  tenths: u8,
) {
  layout = with_ways_in(field(sketches, tenths), asides)
  found = Review.of_arrivals(layout)
  :order(turns) = found.verdict else return
  times = Timetable.of(found, turns, layout.clearance)
  for half in 0..=times.steps * 2 {
    var earlier = List<(Body, Bool)>()
    for i in turns {
      (vehicle, poses) = (layout.buses[i], found.trips[i].route.poses)
      place = times.whereabouts(i, poses, F64(half) / 2.0)
      (bay, stop) = (body_of(vehicle, vehicle.pose()), body_of(vehicle, poses[poses.size - 1]))
      body = match place {
        :parked => stop
        :driving(pose) => body_of(vehicle, pose)
        :gone => continue
      }

      for (other, is_parked) in earlier {
        is_behind = is_parked and other.has_behind(bay)
        allowed = if is_behind {
          min(gap_between(stop, other), layout.clearance)
        } else {
          layout.clearance
        }

        expect gap_between(body, other) > allowed - too_near
      }

      earlier.push((if place == :parked { bay } else { body }, place == :parked))
    }
  }
}
