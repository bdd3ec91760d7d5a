// Plans to start from.
import ./bus { Model }
import ./geometry { Point, space_evenly }
import ./ground { Corner, Shape, Surface, on_site, rectangle }
import ./path
import ./plan { Bus, Plan, WayIn, lettered_in_order }

pub table Example | label: Str {
  crowded_loop    | "Fourteen buses, a loop for eight"
  angled_bays     | "Angled bays, where nobody waits"
  gridlock        | "Gridlock in a small yard"
  empty           | "An empty field"
}

pub fn Example.plan(self) -> Plan {
  match self {
    :crowded_loop => crowded_loop()
    :angled_bays => angled_bays()
    :gridlock => gridlock()
    :empty => Plan.empty()
  }
}

// Eight buses line the curb, and six more stand in the passing lane.
fn crowded_loop() -> Plan {
  var school = Plan {
    ..Plan.empty(),
    title: "Maple Street Elementary",
    mark: Point(170.0, 52.0),
    shapes: loop_shapes(),
    exits: [Point(16.0, 178.0)],
    entrances: [Point(324.0, 178.0)],
    buses: lettered_in_order([
      parked("21", :conventional, Point(5.0, 132.0), 90.0, [Point(5.0, 155.0), Point(5.0, 183.0)]),
      in_loop("34", :transit, Point(5.0, 78.0), 90.0, merge: 16),
      in_loop("47", :conventional, Point(92.0, 4.4), 180.0, merge: 15),
      in_loop("52", :conventional, Point(144.0, 5.0), 180.0),
      in_loop("18", :transit, Point(196.0, 5.0), 180.0),
      in_loop("63", :conventional, Point(248.0, 5.0), 180.0),
      in_loop("70", :small, Point(335.0, 88.0), 270.0, merge: 35),
      in_loop("29", :conventional, Point(335.0, 128.0), 270.0),
      in_loop("85", :transit, Point(118.0, 18.0), 180.0),
      in_loop("41", :conventional, Point(170.0, 18.0), 180.0),
      in_loop("96", :conventional, Point(222.0, 18.0), 180.0, merge: 20),
      in_loop("38", :small, Point(266.0, 18.0), 180.0),
      in_loop("57", :conventional, Point(322.0, 82.0), 270.0, merge: 2),
      in_loop("74", :transit, Point(322.0, 134.0), 270.0, merge: 2),
    ]),
  }

  for edit arriving in school.buses {
    waypoints = way_into_loop(arriving.name).map(((x, y)) => on_site(Point(x, y)))
    arriving.way_in = WayIn { waypoints, ends_in_bay: true }
  }

  school
}

// Each bus comes in along the lane that it parks in. 34 and 63 stop so soon after a corner that
// they run a front wheel over the curb to get square.
fn way_into_loop(name: Str) -> List<(F64, F64)> {
  east_curb: List<(F64, F64)> = [
    (334.0, 164.0), (334.0, 85.0), (334.0, 60.0), (326.8, 33.0), (307.0, 13.2),
  ]
  west_curb =
    east_curb + [(280.0, 6.0), (255.0, 6.0), (85.0, 6.0), (60.0, 6.0), (33.0, 13.2), (13.2, 33.0)]
  lane: List<(F64, F64)> = [(322.0, 166.0), (322.0, 70.0), (319.0, 45.0), (304.0, 25.5)]
  match name {
    "21" => west_curb + [(6.0, 60.0), (4.8, 85.0), (4.8, 130.0)]
    "34" => west_curb + [(4.0, 60.0), (2.4, 72.0), (2.4, 83.0)]
    "47" | "52" | "18" => east_curb + [(280.0, 6.0), (255.0, 5.0)]
    "63" => east_curb + [(280.0, 4.5), (262.0, 3.0), (243.0, 3.0)]
    "70" | "29" => [(335.0, 164.0)]
    "85" | "41" => lane + [(280.0, 18.0), (255.0, 18.0)]
    "96" => lane + [(280.0, 18.0), (221.0, 17.6), (212.0, 17.3)]
    "38" => lane + [(290.3, 20.4), (280.1, 18.7), (271.6, 16.3), (264.3, 16.6)]
    else => lane[..1]
  }
}

fn loop_shapes() -> List<Shape> {
  [
    mirrored(:driveway, [
      (-40.0, 202.0, 0.0), (-40.0, 170.0, 0.0), (0.0, 170.0, 20.0), (0.0, 0.0, 60.0),
    ]),
    mirrored(:lawn, [(34.0, 170.0, 14.0), (34.0, 34.0, 32.0)]),
    mirrored(:building, [
      (140.0, -26.0, 0.0), (140.0, -34.0, 0.0), (60.0, -34.0, 0.0), (60.0, -72.0, 0.0),
    ]),
    rectangle(:sidewalk, Point(152.0, -27.0), Point(188.0, -14.0)),
    shape(:sidewalk, [
      (0.0, 150.0, 0.0), (0.0, 0.0, 60.0), (340.0, 0.0, 60.0), (340.0, 150.0, 0.0),
      (354.0, 150.0, 0.0), (354.0, -14.0, 74.0), (-14.0, -14.0, 74.0), (-14.0, 150.0, 0.0),
    ]),
  ]
}

// A bus that joins the loop's passing lane `merge` feet ahead, and follows it out.
fn in_loop(name: Str, model: Model, middle: Point, degrees: F64, merge: Int = 50) -> Bus {
  bends = quarter_turn(Point(280.0, 60.0), 0.0) + quarter_turn(Point(60.0, 60.0), -90.0)
  lane = space_evenly([Point(322.0, 170.0)] + bends + [Point(18.0, 183.0)], 1.0)
  front = middle + Point.toward(degrees.to_radians()) * (model.build().length / 2.0)
  beside = lane.min_by(it => it.distance_to(front)) else panic("the lane has no points")
  start = lane.find(beside) else panic("that point is on the lane")
  parked(name, model, middle, degrees, lane[start + merge..])
}

fn quarter_turn(center: Point, from_degrees: F64) -> List<Point> {
  List.filled_by(19, i => center + Point.toward((from_degrees - F64(i) * 5.0).to_radians()) * 42.0)
}

fn angled_bays() -> Plan {
  buses = List.filled_by(10, i => {
    x = 110.0 + F64(i) * 21.0
    way_out = [Point(x - 34.0, 54.0), Point(x - 60.0, 62.0), Point(-7.0, 62.0)]
    parked(
      "{31 + i}",
      if i % 3 == 2 { :transit } else { :conventional },
      Point(x, 20.0),
      135.0,
      way_out,
    )
  })

  shapes = [
    shape(:driveway, [
      (-20.0, 42.0, 0.0), (60.0, 42.0, 30.0), (102.0, 0.0, 10.0), (335.0, 0.0, 10.0),
      (335.0, 42.0, 14.0), (365.0, 42.0, 0.0), (365.0, 82.0, 0.0), (-20.0, 82.0, 0.0),
    ]),
    rectangle(:sidewalk, Point(104.0, -16.0), Point(328.0, 0.0)),
    rectangle(:building, Point(130.0, -66.0), Point(302.0, -16.0)),
  ]

  Plan {
    ..Plan.empty(),
    title: "Cedar Ridge Middle School",
    mark: Point(70.0, -16.0),
    shapes,
    exits: [Point(0.0, 62.0)],
    buses: lettered_in_order(buses),
  }
}

// Four buses stand in a pinwheel, each with its nose to the side of the next.
fn gridlock() -> Plan {
  var yard = Plan { ..Plan.empty(), title: "Pinwheel Yard", mark: Point(-72.0, -72.0) }
  yard.shapes.push(rectangle(:driveway, Point(-56.0, -56.0), Point(56.0, 56.0), radius: 12.0))
  var buses = List<Bus>()
  for i, name in ["11", "22", "33", "44"] {
    along = Point.toward((F64(i) * 90.0).to_radians())
    aside = along.to_right() * -20.0
    gate = geometry.Bounds.around([aside * 0.2, aside * 1.8 + along * 104.0])
    yard.shapes.push(rectangle(:driveway, gate.low, gate.high))
    yard.exits.push(on_site(aside + along * 84.0))
    buses.push(parked(name, :conventional, aside - along * 10.0, F64(i) * 90.0, [
      aside + along * 90.0,
    ]))
  }

  Plan { ..yard, buses: lettered_in_order(buses) }
}

fn parked(name: Str, model: Model, middle: Point, degrees: F64, way_out: [Point]) -> Bus {
  var placed = Bus(name, model.build(), middle, degrees.to_radians())
  placed.waypoints = path.fit(placed.build, placed.pose(), way_out).map(on_site)
  placed
}

// Each corner is its x, its y and its radius.
fn shape(surface: Surface, corners: [(F64, F64, F64)]) -> Shape {
  Shape { surface, corners: corners.map(((x, y, radius)) => Corner { at: Point(x, y), radius }) }
}

// The loop is symmetrical, so this takes only the west half of a shape.
fn mirrored(surface: Surface, west: [(F64, F64, F64)]) -> Shape {
  shape(surface, west + west.reversed().map(((x, y, radius)) => (340.0 - x, y, radius)))
}
