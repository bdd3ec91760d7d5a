import random
import test_tabs { css }
import ../helpers { click_at, drag, open_plan, order, save_elsewhere, verdict }
import ../rules/examples { Example }
import ../rules/ground { Corner, Ground, Shape, Surface, on_site, rectangle }
import ../rules/lots { bus_by_middle, one_bus_passing, one_exit_lot, queue, standoff, two_exit_lot }
import ../rules/plan { Plan }

with test_tabs

test "a chosen bus shows its wheels, its tail and the buses in its way" {
  tab = open_plan(queue())
  click_at(tab, 80.0, 35.0)

  // Bus 7's tail is at x = 60, and its axles are at 73 and 96. It drives 184 ft.
  rear = tab.attribute(css("#map .rear"), "d") else ""
  expect rear.starts_with("M73 39L") and rear.ends_with("L257 31")
  tail = tab.attribute(css("#map .tail"), "d") else ""
  expect tail.starts_with("M60 39L") and tail.ends_with("L244 31")
  expect tab.attribute(css("#map .front"), "d") is some(front)
    and front.starts_with("M96 35L")
    and front.ends_with("L280 35")

  // The body sweeps from its tail at 60 to its nose at 284, which is 28 times its width.
  swept = tab.bounding_box(css("#map .swept"))
  expect (swept.width / swept.height).is_near(28.0, 0.01)
  expect ["7", "9", "8", "5"].map(name => tab.count(css(".halo.blocker[data-bus='{name}']")))
    == [0, 1, 1, 0]
}

test "a tail that swings over the sidewalk is measured and pointed out" {
  // Bus 1 is 2 inches from the curb, and leaves in a straight line at 30° to it. By the tractrix's
  // formula its tail swings out 1.38 ft.
  var layout = two_exit_lot([bus_by_middle("1", 219.3, 55.83, 280.0)])
  layout.buses[0].waypoints = [Point(280.0, 30.0)]
  tab = open_plan(layout)
  click_at(tab, 220.0, 55.0)
  expect tab.texts(css("#map .callout, .hazard"))
    == List.filled(2, "Tail swings 1.2 ft over the sidewalk")
  expect verdict(tab)[2] == "1 path has a warning."
}

test "no label covers another or a handle when 47's path is pulled toward the outer curb" {
  set_time_limit(120s)
  tab = open_plan(Example.crowded_loop.plan())
  tab.click(css(".bus-row", showing: "Bus 47"))
  drag(tab, [(35.5, 26.5), (22.0, 14.0)])
  labels = tab.bounding_boxes(css("#map .callout"))
  handles = tab.bounding_boxes(css("#map :is(.point, .knob)"))
  expect labels.size == 4 and handles.size == 7
  for i, label in labels {
    for other in labels[..i] + handles {
      expect max(label.x, other.x) > min(label.x + label.width, other.x + other.width)
        or max(label.y, other.y) > min(label.y + label.height, other.y + other.height)
    }
  }
}

test "the map points round a circle" {
  tab = open_plan(standoff())
  one = tab.bounding_box(css("#map .bus[data-bus='1']"))
  other = tab.bounding_box(css("#map .bus[data-bus='2']"))
  arrows = tab.bounding_boxes(css("#map .arrow"))
  expect arrows.size == 2
  expect arrows.all(it => one.x < it.x < one.x + one.width and it.x + it.width > other.x)
}

fn warnings_for(surface: Surface, low: Point, high: Point) -> List<Text> {
  open_plan(one_bus_passing(surface, low, high)).texts(css(".hazard"))
}

test "an island that's narrower than the bus gets a warning, though no wheel touches it" {
  (low, high) = (Point(120.0, 27.0), Point(200.0, 33.0))
  expect warnings_for(:sidewalk, low, high)
    == ["The body passes over a sidewalk", "A curb passes between the wheels"]
  expect warnings_for(:lawn, low, high) == ["A curb passes between the wheels"]
}

test "a wheel can't hop over a divider that's narrower than a step" {
  x = each(150.0, 151.0, 152.0)
  expect warnings_for(:lawn, Point(x, 0.0), Point(x + 1.0, 60.0))
    == ["A rear wheel leaves the driveway", "A front wheel leaves the driveway"]
}

test "a path across a sidewalk or a lawn is refused, and marked where it leaves the driveway" {
  layout =
    one_bus_passing(each(Surface.sidewalk, Surface.lawn), Point(120.0, 0.0), Point(140.0, 60.0))
  tab = open_plan(layout)
  expect verdict(tab) == ["No order yet", "There's no accepted path for bus 1."]
  expect order(tab) == [] and tab.texts(css(".bus-list .state")) == ["Path leaves the driveway"]
  expect tab.count(css("#map .track.refused")) == 1
  tab.click(css(".bus-row"))
  expect tab.texts(css("#map [transform^='translate(120 30) '] > .callout"))
    == ["Path leaves the driveway here"]
  expect tab.count(css("#map .callout")) == 1 and tab.count(css(".hazard")) >= 2
}

test "a sidewalk that's only under the wheels, or is within 20 ft of the exit, is a warning" {
  (low, high) =
    each((Point(120.0, 33.0), Point(140.0, 60.0)), (Point(270.0, 0.0), Point(275.0, 60.0)))
  expect verdict(open_plan(one_bus_passing(:sidewalk, low, high)))
    == ["Every bus can get out", "1 of 1 can leave without waiting.", "1 path has a warning."]
}

test "a bus that runs right along a curb gets no warning" {
  expect warnings_for(:sidewalk, Point(0.0, 10.0), Point(300.0, 26.0)) == []
  expect warnings_for(:sidewalk, Point(0.0, 34.0), Point(300.0, 50.0)) == []
}

test "a shape that overlaps itself is drawn just where it's judged to be" {
  // It's a loop that was drawn in one go, and whose ends overlap from x = 40 to 60.
  ring = [
    (40.0, 0.0), (200.0, 0.0), (200.0, 120.0), (0.0, 120.0), (0.0, -10.0), (60.0, -10.0),
    (60.0, 40.0), (30.0, 40.0), (30.0, 90.0), (170.0, 90.0), (170.0, 30.0), (40.0, 30.0),
  ]
  corners = ring.map(((x, y)) => Corner { at: Point(x, y), radius: 0.0 })
  layout = Plan { ..Plan.empty(), shapes: [Shape { surface: :driveway, corners }] }
  tab = open_plan(layout)
  for (x, y) in [(20.0, 15.0), (50.0, 15.0), (100.0, 15.0), (100.0, 60.0), (50.0, 35.0)] {
    tab.point_at(css("#map"), x, y)
    expect (tab.count(css("#map .driveway:hover")) == 1)
      == Ground(layout.shapes).is_paved_exactly_at(Point(x, y))
  }
}

test "any scribbled shape, of any surface, is drawn just where it's judged to be" {
  set_time_limit(120s)
  tab = open_plan(Plan.empty())
  var rng = random.new(1)
  for surface in Surface.all {
    corners = List.filled_by(12, _ => Corner {
      at: on_site(Point(rng.float() - 0.5, rng.float() - 0.5) * 180.0),
      radius: F64(rng.below(3)) * 10.0,
    })

    layout = Plan { ..Plan.empty(), mark: Point(150.0, 0.0), shapes: [Shape { surface, corners }] }
    save_elsewhere(tab, layout)
    for _ in 0..12 {
      point = Point(rng.float() - 0.5, rng.float() - 0.5) * 90.0
      if layout.shapes[0].outline().distance_to_edge(point) < 1.5 { continue }
      tab.point_at(css("#map"), point.x, point.y)
      is_drawn = tab.count(css("#map .surface:hover")) == 1
      expect is_drawn == (Ground(layout.shapes).region_at(point) is not none)
    }
  }
}

// A bus that's at (150, y) drives straight north or south, away from an island that starts at
// y = 60.
fn leaving_island(y: F64, island_end: F64 = 72.0) -> Plan {
  exit = on_site(Point(150.0, if y < 60.0 { -30.0 } else { 115.0 }))
  shapes = [
    rectangle(:driveway, Point(0.0, -60.0), Point(340.0, 120.0)),
    rectangle(:sidewalk, Point(60.0, 60.0), Point(300.0, island_end)),
  ]

  Plan { ..one_exit_lot([lots.heading_for(exit, Point(150.0, y))]), shapes, exits: [exit] }
}

test "a tail that's parked over an island is measured from the curb that it reaches over" {
  set_time_limit(120s)
  tab = open_plan(leaving_island(53.5))
  expect helpers.printed(tab, ".turns tbody tr")
    == ["1 1 A Free to leave Tail swings 6.5 ft over the sidewalk"]
  for (y, island_end, feet) in [
    (53.5, 72.0, "6.5"), (52.0, 72.0, "5"), (54.0, 72.0, "7"), (58.0, 72.0, "11"),
    (78.5, 72.0, "6.5"), (51.5, 68.0, "4.5"),
  ] {
    save_elsewhere(tab, leaving_island(y, island_end: island_end))
    expect tab.texts(css(".hazard")) == ["Tail swings {feet} ft over the sidewalk"]
  }

  save_elsewhere(tab, Example.crowded_loop.plan())
  expect tab.texts(css(".bus-row:has(.hazard) :is(strong, .hazard)")) == [
    "Bus 34",
    "Tail swings 0.6 ft over the sidewalk",
    "Bus 47",
    "Tail swings 1.3 ft over the sidewalk",
  ]
}
