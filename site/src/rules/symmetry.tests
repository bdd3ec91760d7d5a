// A plan gets the same warnings however it's mirrored or turned. The plans are in whole feet, and
// keep to a few lines, so that wheels and corners often land right on an edge.
import ./bus { Model }
import ./examples
import ./geometry { Point }
import ./ground { Shape, Surface, on_site, rectangle }
import ./lots { bus_by_rear_axle, one_exit_lot }
import ./plan { Bus, Plan, WayIn }
import ./review { Review }
import ../words

// These three give each of the eight ways to mirror a plan or turn it by right angles.
data Flip { x: Bool, y: Bool, swaps: Bool }

fn Flip.point(self, at: Point) -> ground.Spot {
  (x, y) = (if @x { -at.x } else { at.x }, if @y { -at.y } else { at.y })
  on_site(if @swaps { Point(y, x) } else { Point(x, y) })
}

// A mirrored shape may have been drawn either way round.
fn Flip.plan(self, take layout: Plan) -> Plan {
  for edit shape in layout.shapes {
    for edit corner in shape.corners { corner.at = @point(corner.at) }
    if @x { shape.corners.reverse() }
  }

  buses = layout.buses.map(parked => Bus {
    ..parked,
    at: @point(parked.at),
    heading: @point(Point.toward(parked.heading)).angle(),
    waypoints: parked.waypoints.map(it => @point(it)),
    way_in: WayIn { ..parked.way_in, waypoints: parked.way_in.waypoints.map(it => @point(it)) },
  })

  Plan {
    ..layout,
    buses,
    exits: layout.exits.map(it => @point(it)),
    entrances: layout.entrances.map(it => @point(it)),
  }
}

fn warnings(layout: Plan) -> List<List<Text>> {
  trips = Review.of_departures(layout).trips + Review.of_arrivals(layout).trips
  trips.map(trip => trip.hazards.map(it => words.danger(it.danger)))
}

fn expect_same_warnings(layout: Plan) {
  as_drawn = warnings(layout)
  for n in 1..8 {
    flip = Flip { x: n & 1 != 0, y: n & 2 != 0, swaps: n & 4 != 0 }
    expect warnings(flip.plan(layout)) == as_drawn
  }
}

fn through_yard(model: Model) -> Plan {
  parked = Bus { ..bus_by_rear_axle("1", 100.0, 30.0, to_x: 190.0), build: model.build() }
  Plan { ..one_exit_lot([lots.coming_from(30.0, parked)]), entrances: [Point(30.0, 30.0)] }
}

// A conventional bus's sides are at y = 26 and 34. Its bumpers are at x = 87 and 127, and its axles
// at 100 and 123. It comes in with its axles at 7 and 30, and leaves with them at 167 and 190.
const across = [0.0, 20.0, 25.0, 26.0, 27.0, 30.0, 33.0, 34.0, 35.0, 40.0, 60.0]
const along = [-6.0, 7.0, 30.0, 60.0, 87.0, 90.0, 100.0, 123.0, 127.0, 150.0, 167.0, 190.0, 194.0]

type Form = square | rounded | triangle
data Patch { surface: Surface, xs: [u8; 2], ys: [u8; 2], form: Form }

fn Patch.shape(self) -> Shape {
  corner =
    [0, 1].map(i => Point(along[Int(@xs[i]) % along.size], across[Int(@ys[i]) % across.size]))
  var shape =
    rectangle(@surface, corner[0], corner[1], radius: if @form == :rounded { 5.0 } else { 0.0 })
  if @form == :triangle { shape.corners.pop() }
  shape
}

test "a plan gets the same warnings when it's mirrored, or turned by a right angle" (
  patches: [Patch; 3],
  is_paved_over: Bool,
  model: Model,
  aside: i8,
  turns: Bool,
) {
  var layout = through_yard(model)
  if turns {
    layout.buses[0].waypoints[0] = on_site(Point(190.0, 30.0 + F64(aside / 4)))
  }

  layout.shapes = (if is_paved_over { layout.shapes } else { [] }) + patches.map(it => it.shape())
  expect_same_warnings(layout)
}

test "so do the examples" {
  set_time_limit(120s)
  expect_same_warnings(each(examples.Example.all).plan())
}

// Each of these once got another warning in some image. They have a curb that only nicks the
// chassis, a wheel at the tip of a wedge of driveway, and slanting curbs that are long or thin.
test "so do some odd shapes" {
  patches = each<[Patch]>(
    [Patch { surface: :building, xs: [0, 2], ys: [3, 4], form: :rounded }],
    [
      Patch { surface: :lawn, xs: [2, 3], ys: [8, 6], form: :rounded },
      Patch { surface: :sidewalk, xs: [0, 2], ys: [0, 9], form: :rounded },
    ],
    [Patch { surface: :sidewalk, xs: [4, 0], ys: [7, 1], form: :triangle }],
    [Patch { surface: :sidewalk, xs: [10, 0], ys: [7, 6], form: :triangle }],
  )

  var layout = through_yard(each(Model.all))
  layout.shapes.extend(patches.map(it => it.shape()))
  expect_same_warnings(layout)
}
