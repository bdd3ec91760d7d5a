import test_tabs { css, open_tab }
import ../helpers { click_at, enter, open_plan, order, saved, verdict }
import ../rules/bus { Measurements }
import ../rules/geometry { Point }
import ../rules/ground { rectangle }
import ../rules/lots { eastbound, lot, queue, school, standoff, straight, yard }

with test_tabs

test "each field sets its own measurement" {
  tab = open_plan(queue())
  click_at(tab, 180.0, 35.0)
  tab.type("Kind", "Flat front (type D)")
  expect tab.value("Wheelbase") == "20"
  enter(tab, "Length", "36.5")
  enter(tab, "Wheelbase", "19")
  enter(tab, "Tightest turn", "31")
  enter(tab, "Width", "7")
  enter(tab, "Front overhang", "6")
  expect saved(tab).buses[1].build
    == Measurements { length: 36.5, width: 7.0, wheelbase: 19.0, nose: 6.0, turn_radius: 31.0 }
  expect tab.texts(css(".side-view text")) == ["11.5 ft", "19 ft", "6 ft"]
}

test "an accepted path is refused once its bus can't turn that tightly" {
  var layout = lot([straight("1", 229.36, 10.0, 280.0)])
  layout.buses[0].waypoints = [Point(280.0, 30.0)]
  tab = open_plan(layout)
  click_at(tab, 229.0, 10.0)
  expect tab.is_visible("Drives 40 ft, turning no tighter than 50.8 ft")
  enter(tab, "Tightest turn", "50.7")
  expect verdict(tab)[0] == "Every bus can get out"
  enter(tab, "Tightest turn", "50.9")
  expect tab.is_visible("Path turns too tightly") and order(tab) == []
}

test "a wheelbase in inches, and a number that's taken or blank, are turned down" {
  tab = open_plan(queue())
  click_at(tab, 180.0, 35.0)
  enter(tab, "Wheelbase", "276")
  expect tab.is_visible("Bus 9 wasn't changed. The wheelbase has to be from 8 to 35 ft.")
    and tab.value("Wheelbase") == "23"
  enter(tab, "Number", " 8 ")
  expect tab.is_visible("Bus 9 wasn't changed. There's already a bus 8.")
  enter(tab, "Number", " ")
  expect tab.is_visible("Bus 9 wasn't changed. A bus's number has 1 to 6 characters.")
    and saved(tab) == queue()
  enter(tab, "Number", "K-2")
  expect tab.count(css("[data-kind=error]")) == 3 and order(tab)[0] == "Bus K-2"
}

test "an entry that's left by a click on another bus goes to the first" {
  tab = open_plan(queue())
  click_at(tab, 180.0, 35.0)
  tab.type("Length", "35")
  click_at(tab, 80.0, 25.0)
  expect saved(tab).buses.map(it => it.build.length) == [40.0, 35.0, 40.0, 40.0]
  expect tab.value("Length") == "40"
}

test "the clearance decides how near is too near" {
  tab = open_plan(queue())
  click_at(tab, 180.0, 35.0)
  tab.click("Plan settings")
  enter(tab, "Clearance", "0")
  expect tab.is_visible("The plan wasn't changed. The clearance has to be from 0.1 to 5 ft.")
  enter(tab, "Clearance", "2.5")
  expect verdict(tab)[1] == "7 and 5 are parked less than 2.5 ft apart."
}

test "a path that passes a building closer than the clearance is refused, until either changes" {
  var layout = yard([eastbound("1", 50.0, 30.0)])
  layout.shapes.push(rectangle(:building, Point(120.0, 34.5), Point(200.0, 60.0)))
  tab = open_plan(layout)
  refused: List<Text> = ["Path is closer to a building than the clearance"]
  expect tab.texts(css(".bus-list .state")) == refused and order(tab) == []
  expect tab.count(css("#map .track.refused")) == 1
  tab.click("Plan settings")
  enter(tab, "Clearance", "0.25")
  expect order(tab) == ["Bus 1"]
  tab.click("Undo")
  expect tab.texts(css(".bus-list .state")) == refused
  click_at(tab, 160.0, 50.0)
  tab.press("down")
  expect saved(tab).shapes[1].corners[0].at.y == 35.0 and order(tab) == ["Bus 1"]
}

test "corners are rounded together or alone, and a shape keeps three" {
  tab = open_plan(queue())
  click_at(tab, 100.0, 10.0)
  enter(tab, "Radius of every corner", "10")
  click_at(tab, 300.0, 0.0)
  enter(tab, "Curb radius", "25")
  expect saved(tab).shapes[0].corners.map(it => it.radius) == [10.0, 25.0, 10.0, 10.0]
  tab.click("Remove corner")
  click_at(tab, 300.0, 60.0)
  tab.press("delete")
  expect tab.is_disabled("Remove corner") and saved(tab).shapes[0].corners.size == 3
}

test "a shape's surface decides whether it's a warning, a refusal or nothing" {
  var layout = yard([eastbound("1", 50.0, 30.0)])
  layout.shapes.push(rectangle(:sidewalk, Point(120.0, 33.0), Point(140.0, 60.0)))
  tab = open_plan(layout)
  click_at(tab, 130.0, 50.0)
  tab.type("Surface", "Lawn")
  tab.click("Order")
  expect tab.texts(css(".bus-row :is(.state, .hazard)"))
    == ["Free to leave", "A rear wheel leaves the driveway", "A front wheel leaves the driveway"]

  tab.click("Details")
  tab.type("Surface", "Building")
  tab.click("Order")
  expect tab.texts(css(".bus-row .state")) == ["Path hits a building"]
  expect verdict(tab)[0] == "No order yet"

  tab.click("Details")
  tab.type("Surface", "Driveway")
  tab.click("Order")
  expect tab.texts(css(".bus-row :is(.state, .hazard)")) == ["Free to leave"]
}

test "removing the only exit refuses every path, and leaves the arrivals as they were" {
  set_time_limit(120s)
  tab = open_tab("/")
  tab.press("escape")
  click_at(tab, 16.0, 190.0)
  tab.click("Remove exit")
  expect verdict(tab)[0] == "No order yet"
  expect tab.texts(css(".bus-row .state")) == List.filled(14, "Path doesn't end at an exit")
  tab.click("Who blocks whom")
  expect tab.texts(css(".blocking tbody td:nth-child(2)")) == List.filled(14, "Nobody")
  expect tab.texts(css(".blocking tbody td:nth-child(3)")) == List.filled(14, "No accepted path")
  tab.click("Arrival")
  expect verdict(tab)[0] == "Every bus can get in" and order(tab).size == 14
  expect tab.texts(css(".bus-row small")).join("").replace("Bay ", "") == "ABCDEFGHIJKLMN"
}

test "Find a path breaks a circle" {
  tab = open_plan(standoff())
  click_at(tab, 120.0, 30.0)
  tab.click("Find a path")
  expect verdict(tab)[0] == "Every bus can get out"
}

test "Find a path asks for an exit if there's none" {
  var layout = queue()
  layout.exits.clear()
  tab = open_plan(layout)
  click_at(tab, 180.0, 35.0)
  tab.click("Find a path")
  expect tab.is_visible("Mark an exit first, with the Exit tool.") and saved(tab) == layout
}

test "Find a path doesn't erase the path of a bus that's parked at the exit" {
  tab = open_plan(lot([straight("1", 255.0, 30.0, 295.0)]))
  tab.click(css(".bus-row"))
  tab.click("Details")
  tab.click("Find a path")
  expect verdict(tab)[0] == "Every bus can get out"
}

test "a measurement that's turned down is still reported if she has gone on to the next bus" {
  tab = open_plan(queue())
  click_at(tab, 180.0, 35.0)
  tab.type("Wheelbase", "33")
  click_at(tab, 80.0, 25.0)
  expect saved(tab) == queue() and tab.has_text(css("body"), "4 ft more than the wheelbase")
}

test "whichever field turns an entry down, the reason outlasts its panel" {
  tab = open_plan(queue())
  for (y, field, reason) in [
    (35.0, "Number", "1 to 6 characters"),
    (35.0, "Length", "15 to 60 ft"),
    (35.0, "Wheelbase", "8 to 35 ft"),
    (35.0, "Tightest turn", "up to 100 ft"),
    (35.0, "Width", "6 to 9 ft"),
    (35.0, "Front overhang", "1 to 12 ft"),
    (10.0, "Radius of every corner", "0 to 200 ft"),
    (-10.0, "Clearance", "0.1 to 5 ft"),
  ] {
    tab.click("Plan settings")
    click_at(tab, 180.0, y)
    tab.click("Details")
    tab.type(field, "1234567")
    tab.click("Order")
    expect saved(tab) == queue() and tab.has_text(css("body"), reason)
  }
}

test "the page finds a way in, or says that it found none and leaves the old one" {
  var layout = school([(200.0, 10.0)])
  layout.buses[0].way_in.waypoints = []
  tab = open_plan(layout)
  tab.click("Arrival")
  click_at(tab, 200.0, 10.0)
  tab.click("Find a way in")
  expect order(tab) == ["Bus 1"] and saved(tab).buses[0].waypoints == layout.buses[0].waypoints

  layout = school([(200.0, 30.0)])
  layout.shapes = [rectangle(:driveway, Point(0.0, 20.0), Point(340.0, 40.0))]
  layout.buses[0].heading = 180.0.to_radians()
  helpers.save_elsewhere(tab, layout)
  click_at(tab, 200.0, 30.0)
  tab.click("Find a way in")
  expect tab.is_visible(
    "No way in was found that keeps to the driveway and stops square in the bay. You can still drag one."
  )
  expect saved(tab) == layout and order(tab) == []
}

test "a number may have the digits and the decimal mark of the reader's language" {
  (language, typed, length) =
    each(("en", " 35.5 ", 35.5), ("en", "35,5", 40.0), ("de", "35,5", 35.5), ("ar", "٣٥", 35.0))
  tab = test_tabs.open_blank_tab()
  tab.set_language(language)
  helpers.save_elsewhere(tab, queue())
  tab.visit("/")
  click_at(tab, 180.0, 35.0)
  enter(tab, "Length", typed)
  expect saved(tab).buses[1].build.length == length
}
