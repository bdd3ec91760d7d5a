import ./drags { Drag, Handle }
import ./ground { rectangle }
import ./lots { lot_with_entrance, pavement }
import ./review { Review }
import ./trip { Trip }
import ./examples

fn points(pairs: [(F64, F64)]) -> List<Point> { pairs.map(((x, y)) => Point(x, y)) }

// The plan after a drag along `trail`, with the first bus's arrow.
fn dragged(layout: Plan, trail: [Point]) -> Plan {
  var drag = Drag(Handle { grip: :lead_in(0), at: trail[0] }, layout, trail[0])
  trail[1..].map(it => drag.move_to(it)).last() else panic("there's no trail")
}

fn way_of(layout: Plan) -> Trip { Review.of_arrivals(layout).trips[0] }

fn worst_corner(layout: Plan) -> F64 {
  (stop, bay) = (way_of(layout).stop().corners, layout.buses[0].outline().corners)
  List.filled_by(4, i => stop[i].distance_to(bay[i])).max() else panic("a bus has corners")
}

const lane_change = points([(20.0, 30.0), (100.0, 30.0), (160.0, 10.0), (223.0, 10.0)])

test "a line that would leave the tail out is eased, and hardly moves" {
  layout = dragged(lot_with_entrance([(200.0, 10.0)]), lane_change)
  trip = way_of(layout)
  expect trip.refusal is none and trip.hazards == [] and worst_corner(layout) < 0.2
  edges = Outline(lane_change).edges[..3]
  expect trip.track.all(point => edges.any(it => it.distance_to(point) < 1.5))
}

test "with no room to turn round, nothing that's dragged is accepted" (turns: [(u8, i8); 3]) {
  var layout = lot_with_entrance([(200.0, 30.0)])
  layout.shapes = [rectangle(:driveway, Point(0.0, 20.0), Point(340.0, 40.0))]
  layout.buses[0].heading = 180.0.to_radians()
  for count in [0, 3] {
    between = turns[..count].map(((x, y)) => Point(F64(x) + 80.0, F64(y) / 2.0 + 30.0))
    trail = [Point(20.0, 30.0)] + between + [Point(177.0, 30.0)]
    expect Review.of_arrivals(dragged(layout, trail)).verdict == :unfinished
  }
}

test "in the open, any line from behind or beside a bay is eased into it" (
  model: bus.Model,
  degrees: u16,
  bends: [(i8, i8); 2],
  aim: i8,
) {
  parked = Bus("1", model.build(), Point(0.0, 0.0), F64(degrees).to_radians())
  (ahead, right) = (Point.toward(parked.heading), Point.toward(parked.heading).to_right())
  trail = [
    ahead * (F64(bends[0].0) / 2.0 - 250.0) + right * F64(bends[0].1),
    ahead * (F64(bends[1].0) / 4.0 - 70.0) + right * (F64(bends[1].1) / 2.0),
    ahead * (F64(aim) / 11.0),
  ]

  layout = Plan {
    ..Plan.empty(),
    shapes: [pavement()],
    entrances: [on_site(trail[0])],
    buses: [parked],
  }

  expect way_of(dragged(layout, trail)).refusal is none
}

test "a line that hooks round just before the bay is eased from farther back" {
  parked = Bus("1", bus.Model.small.build(), Point(0.0, 0.0), 0.0)
  trail = points([(-222.0, 104.0), (-38.75, -59.5), (0.0, 0.0)])
  layout = Plan {
    ..Plan.empty(),
    shapes: [pavement()],
    entrances: [on_site(trail[0])],
    buses: [parked],
  }

  expect way_of(dragged(layout, trail)).refusal is none
}

test "a bus swings out to turn into a bay that's square to the lane" {
  var layout = Plan { ..lot_with_entrance([(150.0, 50.0)]), shapes: [pavement()] }
  layout.buses[0].heading = 90.0.to_radians()
  expect way_of(dragged(layout, points([(20.0, 30.0), (150.0, 30.0), (150.0, 73.0)]))).refusal
    is none
}

test "easing keeps clear of a wall, a curb or a bus that the line itself kept clear of" {
  // The bay's north side is at y = 6.
  var layout = lot_with_entrance([(200.0, 10.0)])
  match each(0..3) {
    0 => layout.shapes.push(rectangle(:building, Point(150.0, 0.0), Point(240.0, 4.4)))
    1 => layout.shapes.push(rectangle(:lawn, Point(150.0, 0.0), Point(240.0, 5.4)))
    else => layout = lot_with_entrance([(200.0, 10.0), (200.0, 0.4)])
  }

  found = Review.of_arrivals(dragged(layout, lane_change))
  expect found.trips[0].refusal is none
    and found.trips[0].hazards == []
    and found.held_up_by(0) == []
}

test "where there's no room, the line stays as it was drawn" {
  // The bus has to pass south of one wall, and can't swing north of its bay for another.
  var layout = lot_with_entrance([(200.0, 10.0)])
  layout.shapes.push(rectangle(:building, Point(150.0, 0.0), Point(160.0, 16.0)))
  layout.shapes.push(rectangle(:building, Point(160.0, 0.0), Point(240.0, 3.5)))
  trail = points([(20.0, 30.0), (165.0, 30.0), (223.0, 10.0)])
  after = dragged(layout, trail)
  expect after.buses[0].way_in == approach.fit(layout.buses[0], trail)
  expect way_of(after).refusal == :misses_bay
}

test "a way in that's bent is eased again, and the point that's held stays under the pointer" (
  x: u8,
  y: i8,
) {
  layout = lot_with_entrance([(200.0, 30.0)])
  handle = drags.handle_on_track(layout, 0, Point(70.0 + F64(x) / 4.0, 30.0), leg: :arrival)
    else panic("no handle")
  var drag = Drag(handle, layout, handle.at)
  to = handle.at + Point(0.0, F64(y / 8))
  bent = drag.move_to(to)
  expect way_of(bent).refusal is none and bent.buses[0].way_in.waypoints[0] == Point(20.0, 30.0)
  expect drag.held is some(:way_in_point(0, index)) and bent.buses[0].way_in.waypoints[index] == to
}

test "bending a way in far from its bay leaves the rest of it alone" {
  layout = examples.Example.crowded_loop.plan()
  before = layout.buses[1].way_in.waypoints
  var drag = Drag(Handle { grip: :part(:way_in_point(1, 0)), at: before[0] }, layout, before[0])
  expect drag.move_to(before[0] - Point(2.0, 0.0)).buses[1].way_in.waypoints[1..] == before[1..]
}
