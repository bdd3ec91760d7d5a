import ./lots { bus_by_middle, lot_with_entrance, two_exit_lot }

test "a dragged waypoint pulls its neighbors along, but not the path's end" {
  var layout = two_exit_lot([bus_by_middle("1", 60.0, 30.0, 280.0)])
  layout.buses[0].waypoints = [150.0, 230.0, 255.0, 280.0].map(x => on_site(Point(x, 30.0)))
  at = Point(255.0, 30.0)
  var drag = Drag(Handle { grip: :part(:waypoint(0, 2)), at }, layout, at)
  _ = drag.move_to(Point(255.0, 50.0))
  expect drag.move_to(Point(255.0, 38.0)).buses[0].waypoints.map(it => it.y)
    == [30.0, 34.0, 38.0, 30.0]
}

test "a twitch of the tow handle keeps the old path" {
  layout = two_exit_lot([bus_by_middle("1", 60.0, 30.0, 280.0)])
  at = Point(81.0, 30.0)
  var drag = Drag(Handle { grip: :tow(0), at }, layout, at)
  expect drag.move_to(Point(82.0, 31.0)) == layout
}

test "a path that's grabbed between two waypoints gets a new one between them" {
  var layout = two_exit_lot([bus_by_middle("1", 60.0, 30.0, 280.0)])
  layout.buses[0].waypoints = [100.0, 230.0, 280.0].map(x => on_site(Point(x, 30.0)))
  handle = handle_on_track(layout, 0, Point(160.0, 31.0)) else panic("no handle")
  var drag = Drag(handle, layout, handle.at)
  bent = drag.move_to(Point(160.0, 40.0)).buses[0].waypoints
  expect bent.map(it => it.y.round()) == [30.0, 40.0, 30.0, 30.0]
}

// Each pull takes one of the bus's handles, or else its white line, and drags it to two places.
test "however a way in is dragged about, nothing else changes" (pulls: [(u8, [(u8, i8); 2]); 4]) {
  before = lot_with_entrance([(200.0, 30.0), (100.0, 10.0)])
  var layout = copy before
  for (pick, places) in pulls {
    trail = places.map(((x, y)) => Point(F64(x), 30.0 + F64(y) / 4.0))
    knobs = handles(layout, :arrival, :bus(0), 0.5).filter(it => it.grip is not :swivel(_))
    handle = if pick % 3 == 0 {
      handle_on_track(layout, 0, trail[0], leg: :arrival) else continue
    } else {
      knobs[Int(pick) % knobs.size]
    }

    var drag = Drag(handle, layout, handle.at)
    for point in trail { layout = drag.move_to(point) }
    expect drag.held is some(part) and part.is_in(layout)
  }

  layout.buses[0].way_in = copy before.buses[0].way_in
  expect layout == before
}
