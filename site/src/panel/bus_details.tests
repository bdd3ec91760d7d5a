// A bus's report, and the buttons that find it a path or a way in.
import test_tabs { css }
import ../helpers { click_at, open_plan, order, saved, verdict }
import ../rules/geometry { Point }
import ../rules/ground { rectangle }
import ../rules/lots { bus_by_middle, lot_with_entrance, queue, standoff, two_exit_lot }

with test_tabs

test "a bus can be chosen from the order, and its details read" {
  tab = open_plan(queue())
  tab.click(css(".bus-row", showing: "Bus 8"))
  tab.click("Details")
  expect tab.texts(css(".report > *"))
    == ["Waits for 9", "Holds up bus 7", "Drives 134 ft, straight out"]
}

test "Find a path breaks a circle" {
  tab = open_plan(standoff())
  click_at(tab, 120.0, 30.0)
  tab.click("Find a path")
  expect verdict(tab)[0] == "Every bus can get out"
}

test "Find a path asks for an exit if there's none" {
  var layout = queue()
  layout.exits.clear()
  tab = open_plan(layout)
  click_at(tab, 180.0, 35.0)
  tab.click("Find a path")
  expect tab.is_visible("Mark an exit first, with the Exit tool.") and saved(tab) == layout
}

test "Find a path doesn't erase the path of a bus that's parked at the exit" {
  tab = open_plan(two_exit_lot([bus_by_middle("1", 255.0, 30.0, 295.0)]))
  tab.click(css(".bus-row"))
  tab.click("Details")
  tab.click("Find a path")
  expect verdict(tab)[0] == "Every bus can get out"
}

test "the page finds a way in, or says that it found none and leaves the old one" {
  var layout = lot_with_entrance([(200.0, 10.0)])
  layout.buses[0].way_in.waypoints = []
  tab = open_plan(layout)
  tab.click("Arrival")
  click_at(tab, 200.0, 10.0)
  tab.click("Find a way in")
  expect order(tab) == ["Bus 1"] and saved(tab).buses[0].waypoints == layout.buses[0].waypoints

  layout = lot_with_entrance([(200.0, 30.0)])
  layout.shapes = [rectangle(:driveway, Point(0.0, 20.0), Point(340.0, 40.0))]
  layout.buses[0].heading = 180.0.to_radians()
  helpers.save_elsewhere(tab, layout)
  click_at(tab, 200.0, 30.0)
  tab.click("Find a way in")
  expect tab.is_visible(
    "No way in was found that keeps to the driveway and stops square in the bay. You can still drag one."
  )
  expect saved(tab) == layout and order(tab) == []
}
