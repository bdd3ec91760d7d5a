import json
import test_tabs { css }
import ../helpers { click_at, drag, hold, open_plan, order, saved, verdict }
import ../rules/geometry { Point }
import ../rules/plan { Plan, WayIn }
import ../rules/lots { bus_by_middle, lot_with_entrance, queue, standoff, two_exit_lot }

with test_tabs

test "dragging a path round the bus in front frees the one behind" {
  tab = open_plan(two_exit_lot([
    bus_by_middle("1", 60.0, 45.0, 280.0), bus_by_middle("2", 170.0, 45.0, 280.0),
  ]))
  expect order(tab) == ["Bus 2", "Bus 1"]
  click_at(tab, 60.0, 45.0)
  drag(tab, [(85.0, 45.0), (130.0, 28.0), (280.0, 28.0)])
  expect verdict(tab)[1] == "2 of 2 can leave without waiting."
  tab.click("Undo")
  expect verdict(tab)[1] == "1 of 2 can leave without waiting." and tab.is_disabled("Undo")
}

test "a path that's bent too sharply is refused, until that point is removed" {
  tab = open_plan(two_exit_lot([bus_by_middle("1", 60.0, 45.0, 280.0)]))
  click_at(tab, 60.0, 45.0)
  drag(tab, [(150.0, 45.0), (90.0, 8.0)])
  expect verdict(tab)[0] == "No order yet" and order(tab) == []
  expect tab.texts(css("#map .callout")) == ["Too tight for this bus"]
  tab.press("delete")
  expect order(tab) == ["Bus 1"]
}

test "a bay is moved by its bus, and turned by the handle behind it" {
  tab = open_plan(two_exit_lot([bus_by_middle("1", 60.0, 30.0, 280.0)]))
  drag(tab, [(65.0, 30.0), (105.0, 25.0)])
  drag(tab, [(75.0, 25.0), (80.0, 45.0)])
  moved = saved(tab).buses[0]
  expect moved.middle().distance_to(Point(100.0, 25.0)) < 1e-6
  expect moved.heading.to_degrees().is_near(-45.0, 1e-6)
}

test "Escape or Undo in the middle of a drag puts everything back" {
  tab = open_plan(queue())
  hold(tab, [(180.0, 35.0), (180.0, 10.0)])
  expect verdict(tab)[1] != "2 of 4 can leave without waiting."
  tab.press(each("escape", "ctrl+z"))
  tab.point_at(css("#map"), 150.0, 10.0)
  tab.pointer_up()
  expect saved(tab) == queue() and order(tab) == ["Bus 9", "Bus 5", "Bus 8", "Bus 7"]
}

test "a drag doesn't overwrite what another tab saves meanwhile" {
  tab = open_plan(queue())
  hold(tab, [(80.0, 25.0), (80.0, 10.0)])
  tab.store(:local, "plan", json.encode(standoff()))
  tab.point_at(css("#map"), 90.0, 10.0)
  tab.pointer_up()
  expect saved(tab) == standoff()
}

test "a second finger zooms, and an interrupted touch moves nothing" {
  tab = open_plan(queue())
  before = tab.attribute(css("#map"), "viewBox")
  tab.finger_down(css("#map"), 180.0, 35.0)
  tab.finger_move(css("#map"), 180.0, 10.0)
  tab.cancel_touch()
  tab.finger_down(css("#map"), 180.0, 35.0)
  tab.finger_move(css("#map"), 180.0, 10.0)
  tab.finger_down(css("#map"), 120.0, 10.0, finger: 2)
  tab.finger_move(css("#map"), 60.0, 10.0, finger: 2)
  tab.finger_up(finger: 2)
  tab.finger_up()
  expect saved(tab) == queue() and tab.attribute(css("#map"), "viewBox") != before
}

test "dragging the ground pans, until a shape is selected" {
  tab = open_plan(queue())
  drag(tab, [(100.0, 68.0), (100.0, 78.0)])
  expect saved(tab) == queue()
  click_at(tab, 100.0, 68.0)
  drag(tab, [(150.0, 75.0), (150.0, 95.0)])
  drag(tab, [(100.0, 68.0), (100.0, 63.0)])
  expect saved(tab).shapes[1].corners.map(it => it.at.y) == [55.0, 55.0, 70.0, 90.0, 70.0]
}

fn open_arrivals(layout: Plan) -> test_tabs.BrowserTab {
  tab = open_plan(Plan {
    ..layout,
    buses: layout.buses.map(it => plan.Bus { ..it, way_in: WayIn {} }),
  })

  tab.click("Arrival")
  tab
}

test "the Path tool gives a way in to the bus that it ends on, and changes nothing else" {
  layout = lot_with_entrance([(100.0, 30.0), (200.0, 30.0)])
  tab = open_arrivals(layout)
  tab.click("Path")
  drag(tab, [(20.0, 30.0), (110.0, 30.0), (160.0, 30.0), (210.0, 30.0)])
  expect tab.texts(css(".bus-list .state")) == ["No way in yet", "Any time"]
  drag(tab, [(20.0, 30.0), (110.0, 30.0)])
  expect saved(tab) == layout and order(tab) == ["Bus 2", "Bus 1"]

  hold(tab, [(20.0, 30.0), (110.0, 30.0), (160.0, 50.0)])
  expect tab.count(css("#map .sketch")) == 1
  tab.pointer_up()
  expect tab.is_visible("Let go on a bay to give its bus that way in.")
  drag(tab, [(110.0, 30.0), (280.0, 50.0)])
  expect saved(tab) == layout and tab.count(css("#map .sketch")) == 0
  tab.click("Undo")
  expect verdict(tab)[1] == "There's no accepted way in for bus 1."
  tab.click("Redo")
  tab.reload()
  expect saved(tab) == layout
}

test "a way in that stops short stays on the map, and its ends can be dragged" {
  tab = open_arrivals(lot_with_entrance([(200.0, 30.0)]))
  tab.click(css(".bus-row"))
  drag(tab, [(20.0, 30.0), (140.0, 30.0)])
  expect tab.texts(css(".bus-list .state")) == ["Bus stops more than 6 in out of its bay"]
  drag(tab, [(140.0, 30.0), (205.0, 30.0)])
  expect saved(tab) == lot_with_entrance([(200.0, 30.0)])
  drag(tab, [(20.0, 30.0), (40.0, 30.0)])
  expect order(tab) == ["Bus 1"]
  tab.focus(css("#map"))
  tab.press("right")
  expect saved(tab).buses[0].way_in.waypoints == [Point(40.5, 30.0)]
  expect tab.texts(css(".bus-list .state")) == ["Way in doesn't start at an entrance"]
  tab.press("delete")
  expect tab.texts(css(".bus-list .state")) == ["No way in yet"]
}

test "where an entrance and an exit overlap, a drag moves the one that's for the half that's shown" {
  tab = open_plan(Plan { ..lot_with_entrance([]), exits: [Point(20.0, 30.0)] })
  drag(tab, [(20.0, 30.0), (25.0, 30.0)])
  tab.press("escape")
  tab.click("Arrival")
  drag(tab, [(20.0, 30.0), (20.0, 40.0)])
  expect saved(tab).exits == [Point(25.0, 30.0)] and saved(tab).entrances == [Point(20.0, 40.0)]
}

test "a way in that's dragged across a lane is eased until the bus stops square" {
  tab = open_arrivals(lot_with_entrance([(200.0, 10.0)]))
  tab.click(each(css(".bus-row"), css(".tools button", text: "Path")))
  drag(tab, [(20.0, 30.0), (100.0, 30.0), (160.0, 10.0), (223.0, 10.0)])
  expect verdict(tab) == ["Every bus can get in", "1 of 1 can come any time."]
}
