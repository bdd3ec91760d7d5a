// Finds waypoints for a way in. Only way_in.stet says whether they're accepted.
import ./geometry { Point }
import ./ground { on_site }
import ./path { look_ahead }
import ./plan { Bus, WayIn }
import ./route { step_length }
import ./way_in { drive, pose_behind, stops_square }

// A line that ends within this many feet of a bus was meant for its bay.
const bay_pull = 3.0

// How far smoothing may move a corner from where the driver stopped, in feet.
pub const most_skew = 0.1

// How far a point is from the bay, if it's near enough to be meant for it.
pub fn distance_to_bay(parked: Bus, point: Point) -> F64? {
  body = parked.outline()
  feet = if body.has(point) { 0.0 } else { body.distance_to_edge(point) }
  if feet <= bay_pull { feet } else { none }
}

// A way in that keeps as near to `sketch` as the bus's steering allows. If that ends anywhere on
// the bay, it's taken to the front axle.
pub fn fit(parked: Bus, sketch: [Point]) -> WayIn {
  require sketch.size > 0

  ends_in_bay = distance_to_bay(parked, sketch[sketch.size - 1]) is not none
  line: List<Point> = if ends_in_bay { up_to_axle(parked, sketch) } else { copy sketch }
  end = line[line.size - 1]
  aim = line.first_where(it => it.distance_to(line[0]) >= 2.0 * look_ahead) else end
  start = pose_behind(parked.build, line[0], (aim - line[0]).angle())

  // The first step is straight, since the bus will start out facing along it.
  chased = path.chase(parked.build, route.roll(parked.build, start, 0.0), line)
  driven = line[..1] + if chased.size > 1 { chased } else { [] }
  var waypoints = simplify(parked, driven).map(on_site)
  if ends_in_bay
      and waypoints.size > 1
      and waypoints[waypoints.size - 1].distance_to(end) <= step_length {
    waypoints.pop()
  }

  WayIn { waypoints, ends_in_bay }
}

// It leaves off whatever was drawn on the bus's nose, or the line would have to double back.
fn up_to_axle(parked: Bus, sketch: [Point]) -> List<Point> {
  axle = parked.build.front_axle(parked.pose())
  last = sketch.find_last_where(
    it => distance_to_bay(parked, it) is none
      or (it - axle).dot(Point.toward(parked.heading)) < -look_ahead
  ) else 0

  sketch[..=last] + [axle]
}

// A few points of a track that the bus can drive, including both ends and the `pinned` steps. The
// bus stops as it did on that track, and keeps within an inch of it from the step `close_from` on.
pub fn simplify(
  parked: Bus,
  driven: [Point],
  pinned: [Int] = [],
  close_from: Int? = none,
) -> List<Point> {
  if driven.size < 2 { return driven }
  stop = drive(parked, driven)[driven.size - 1]
  [driven[0]] + path.fewest_points(driven, pinned, points => {
    smooth = path.track_from(driven[0], points)
    poses = drive(parked, smooth)
    if path.first_trouble(parked.build, poses[0], driven, smooth) is some(step) { return step }
    for step in (close_from else smooth.size)..smooth.size {
      if path.stray(smooth[step], step, driven) > 1.0 / 12.0 { return step }
    }

    if stops_square(parked.build, poses[poses.size - 1], stop, most_skew) { return none }
    most_skewing(smooth, driven, parked.build.wheelbase)
  })
}

// The step whose straying counts for most at the end. It's mostly forgotten after a wheelbase.
fn most_skewing(smooth: [Point], driven: [Point], wheelbase: F64) -> Int? {
  List
    .filled_by(smooth.size, i => Int(i))
    .max_by(
      i => path.stray(smooth[i], i, driven) * (F64(i - smooth.size) * step_length / wheelbase).exp()
    )
}
