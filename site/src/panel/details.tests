// The panels for the plan, a shape, a corner and an exit.
import test_tabs { css, open_tab }
import ../helpers { click_at, enter, open_plan, order, saved, verdict }
import ../rules/geometry { Point }
import ../rules/lots { one_bus_passing, queue }

with test_tabs

test "the clearance decides how near is too near" {
  tab = open_plan(queue())
  click_at(tab, 180.0, 35.0)
  tab.click("Plan settings")
  enter(tab, "Clearance", "0")
  expect tab.is_visible("The plan wasn't changed. The clearance has to be from 0.1 to 5 ft.")
  enter(tab, "Clearance", "2.5")
  expect verdict(tab)[1] == "7 and 5 are parked less than 2.5 ft apart."
}

test "a path that passes a building closer than the clearance is refused, until either changes" {
  layout = one_bus_passing(:building, Point(120.0, 34.5), Point(200.0, 60.0))
  tab = open_plan(layout)
  refused: List<Text> = ["Path is closer to a building than the clearance"]
  expect tab.texts(css(".bus-list .state")) == refused and order(tab) == []
  expect tab.count(css("#map .track.refused")) == 1
  tab.click("Plan settings")
  enter(tab, "Clearance", "0.25")
  expect order(tab) == ["Bus 1"]
  tab.click("Undo")
  expect tab.texts(css(".bus-list .state")) == refused
  click_at(tab, 160.0, 50.0)
  tab.press("down")
  expect saved(tab).shapes[1].corners[0].at.y == 35.0 and order(tab) == ["Bus 1"]
}

test "corners are rounded together or alone, and a shape keeps three" {
  tab = open_plan(queue())
  click_at(tab, 100.0, 10.0)
  enter(tab, "Radius of every corner", "10")
  click_at(tab, 300.0, 0.0)
  enter(tab, "Curb radius", "25")
  expect saved(tab).shapes[0].corners.map(it => it.radius) == [10.0, 25.0, 10.0, 10.0]
  tab.click("Remove corner")
  click_at(tab, 300.0, 60.0)
  tab.press("delete")
  expect tab.is_disabled("Remove corner") and saved(tab).shapes[0].corners.size == 3
}

test "a shape's surface decides whether it's a warning, a refusal or nothing" {
  layout = one_bus_passing(:sidewalk, Point(120.0, 33.0), Point(140.0, 60.0))
  tab = open_plan(layout)
  click_at(tab, 130.0, 50.0)
  tab.type("Surface", "Lawn")
  tab.click("Order")
  expect tab.texts(css(".bus-row :is(.state, .hazard)"))
    == ["Free to leave", "A rear wheel leaves the driveway", "A front wheel leaves the driveway"]

  tab.click("Details")
  tab.type("Surface", "Building")
  tab.click("Order")
  expect tab.texts(css(".bus-row .state")) == ["Path hits a building"]
  expect verdict(tab)[0] == "No order yet"

  tab.click("Details")
  tab.type("Surface", "Driveway")
  tab.click("Order")
  expect tab.texts(css(".bus-row :is(.state, .hazard)")) == ["Free to leave"]
}

test "removing the only exit refuses every path, and leaves the arrivals as they were" {
  set_time_limit(120s)
  tab = open_tab("/")
  tab.press("escape")
  click_at(tab, 16.0, 190.0)
  tab.click("Remove exit")
  expect verdict(tab)[0] == "No order yet"
  expect tab.texts(css(".bus-row .state")) == List.filled(14, "Path doesn't end at an exit")
  tab.click("Who blocks whom")
  expect tab.texts(css(".blocking tbody td:nth-child(2)")) == List.filled(14, "Nobody")
  expect tab.texts(css(".blocking tbody td:nth-child(3)")) == List.filled(14, "No accepted path")
  tab.click("Arrival")
  expect verdict(tab)[0] == "Every bus can get in" and order(tab).size == 14
  expect tab.texts(css(".bus-row small")).join("").replace("Bay ", "") == "ABCDEFGHIJKLMN"
}
