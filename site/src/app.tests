import test_tabs { css, open_tab }
import ./helpers { click_at, drag, enter, open_plan, order, saved, verdict }
import ./rules/geometry { Point }
import ./rules/ground
import ./rules/plan { Plan }
import ./rules/lots {
  bus_by_middle, bus_by_rear_axle, crossed_ways, lot_with_entrance, nose_to_tail, one_exit_lot,
  queue, standoff, two_exit_lot,
}

with test_tabs

test "the first visit shows fourteen buses, of which four can leave at once" {
  tab = open_tab("/")
  expect tab.count(css("#map .bus")) == 14
  expect tab.texts(css("#map .turn[data-standing=free]")) == ["1", "2", "3", "4"]
}

test "README.md's example runs as shown" {
  set_time_limit(120s)
  tab = open_tab("/")
  helpers.show_details(tab, "85")
  enter(tab, "Tightest turn", "50")
  expect tab.is_visible("Path turns too tightly") and verdict(tab)[0] == "No order yet"
  tab.click("Find a path")
  expect verdict(tab)[0] == "Every bus can get out"
  tab.click("Leaves first")
  tab.click("Printout")
  expect tab.is_enabled("Print")
    and tab.texts(css(".turns tr"))[..6] == [
      "Turn Bus Bay When Watch for",
      "1 85 (Long route) I Free to leave",
      "2 21 A Free to leave",
      "3 34 B Free to leave Tail swings 0.6 ft over the sidewalk",
      "4 47 C Free to leave Tail swings 1.3 ft over the sidewalk",
      "5 52 D Waits for 85 and 47",
    ]
}

test "the order lists each bus after those that block it" {
  tab = open_plan(queue())
  expect verdict(tab) == ["Every bus can get out", "2 of 4 can leave without waiting."]
  expect tab.texts(css(".bus-list li")) == [
    "1 Bus 9 Bay B Free to leave",
    "2 Bus 5 Bay D Free to leave",
    "3 Bus 8 Bay C Waits for 9",
    "4 Bus 7 Bay A Waits for 9 and 8",
  ]
  expect tab.texts(css("#map .turn")) == ["4", "1", "3", "2"]
}

test "the table says who blocks whom, worst first" {
  tab = open_plan(queue())
  tab.click("Who blocks whom")
  expect tab.texts(css(".blocking tbody tr"))
    == ["9 buses 8 and 7 Nobody", "8 bus 7 9", "7 Nobody 9 and 8", "5 Nobody Nobody"]
}

test "a circle is named, and no order is given" {
  tab = open_plan(standoff())
  expect verdict(tab)[..2] == ["Gridlock: there's no order", "1 waits for 2, which waits for 1."]
  expect order(tab) == [] and tab.texts(css("#map .turn")) == ["…", "↻", "↻"]
}

test "buses that are parked on top of each other are told apart from other circles" {
  tab = open_plan(one_exit_lot([
    bus_by_rear_axle("1", 50.0, 30.0), bus_by_rear_axle("2", 50.0, 38.5),
  ]))
  expect verdict(tab)[..2]
    == ["Gridlock: there's no order", "1 and 2 are parked less than 1 ft apart."]
}

test "buses that are parked nose to tail leave from the front" {
  tab = open_plan(nose_to_tail(0.5))
  expect tab.texts(css(".bus-list li")) == [
    "1 Bus 3 Bay C Free to leave",
    "2 Bus 2 Bay B Waits for 3",
    "3 Bus 1 Bay A Waits for 3 and 2",
  ]
}

test "buses that touch are all named in circles" {
  tab = open_plan(nose_to_tail(0.0))
  expect verdict(tab)[..3] == [
    "Gridlock: there's no order",
    "1 and 2 are parked less than 1 ft apart.",
    "3 and 2 are parked less than 1 ft apart.",
  ]
  expect order(tab) == []
}

test "a path that stops short of a bus that's parked across its exit waits for that bus" {
  var layout = one_exit_lot([
    bus_by_rear_axle("2", 50.0, 30.0, to_x: 260.5),
    bus_by_rear_axle("1", 279.0, 30.0, to_x: 305.0),
  ])
  layout.exits.push(Point(320.0, 30.0))
  tab = open_plan(layout)
  expect order(tab) == ["Bus 1", "Bus 2"]
  expect tab.texts(css(".bus-list .state"))
    == ["Free to leave", "Waits for 1, which is parked in the exit"]
  tab.click("Who blocks whom")
  expect tab.texts(css(".blocking tbody tr"))
    == ["1 bus 2 Nobody", "2 Nobody 1, which is parked in the exit"]
  tab.click("Printout")
  expect tab.texts(css(".turns tbody tr"))
    == ["1 1 B Free to leave", "2 2 A Waits for 1, which is parked in the exit"]
}

test "two buses that are parked in the exit that they both leave by are a circle" {
  tab = open_plan(one_exit_lot([
    bus_by_rear_axle("1", 245.0, 24.0, to_x: 285.0),
    bus_by_rear_axle("2", 245.0, 36.0, to_x: 285.0),
  ]))
  expect verdict(tab)[..2] == [
    "Gridlock: there's no order",
    "1 waits for 2, which waits for 1. Buses 1 and 2 are parked in the exit.",
  ]
  expect order(tab) == []
}

test "a path that stops short holds back the order" {
  tab = open_plan(two_exit_lot([
    bus_by_middle("1", 80.0, 20.0, 280.0), bus_by_middle("2", 80.0, 40.0, 200.0),
  ]))
  expect verdict(tab) == ["No order yet", "There's no accepted path for bus 2."]
  expect order(tab) == []
  expect tab.texts(css(".bus-list .state")) == ["Free to leave", "Path doesn't end at an exit"]
}

test "the map and the lists switch between departure and arrival" {
  tab = open_plan(lot_with_entrance([(100.0, 30.0), (150.0, 30.0), (200.0, 30.0)]))
  expect verdict(tab)[0] == "Every bus can get out" and tab.count(css(".shut-out")) == 0
  tab.click("Arrival")
  expect verdict(tab) == ["Every bus can get in", "1 of 3 can come any time."]
  expect tab.texts(css(".bus-list li"))
    == ["1 Bus 3 Bay C Any time", "2 Bus 2 Bay B Waits for 3", "3 Bus 1 Bay A Waits for 3 and 2"]
  tab.click(css(".bus-row", showing: "Bus 2"))
  expect tab.attribute(css("#map .front"), "d") is some(line)
    and line.starts_with("M20 30L")
    and line.ends_with("L173 30")
  expect ["1", "3"].map(name => tab.count(css(".halo.blocker[data-bus='{name}']"))) == [1, 0]
  tab.click("Details")
  expect tab.texts(css(".report > *"))
    == ["Waits for 3", "Holds up bus 1", "Drives 153 ft, straight in"]
  tab.click("Who blocks whom")
  expect tab.texts(css(".blocking tbody tr"))
    == ["3 buses 2 and 1 Nobody", "2 bus 1 3", "1 Nobody 3 and 2"]
  tab.click("Departure")
  expect tab.attribute(css("#map .front"), "d") is some(out) and out.starts_with("M173 30L")
}

test "all of Maple Street's buses can get in, and three ways in have a warning" {
  tab = open_tab("/")
  tab.click("Arrival")
  expect verdict(tab)
    == ["Every bus can get in", "2 of 14 can come any time.", "3 ways in have a warning."]
  expect tab.texts(css(".bus-row:has(.hazard) :is(strong, .hazard)")) == [
    "Bus 34",
    "Nose swings 3.5 ft over the sidewalk",
    "A front wheel leaves the driveway",
    "Bus 18",
    "Nose swings 0.6 ft over the sidewalk",
    "Bus 63",
    "Nose swings 1.9 ft over the sidewalk",
    "A front wheel leaves the driveway",
  ]
}

test "without an entrance the page has only departures, and Undo brings the arrivals back" {
  tab = open_plan(lot_with_entrance([(100.0, 30.0)]))
  tab.click("Arrival")
  click_at(tab, 20.0, 30.0)
  tab.click("Remove entrance")
  expect verdict(tab)[0] == "Every bus can get out" and tab.count(css(".legs, .shut-out")) == 0
  tab.click("Undo")
  expect verdict(tab)[0] == "Every bus can get in"
}

test "any edit judges the arrivals again at once" {
  tab = open_plan(lot_with_entrance([(100.0, 18.0), (200.0, 27.0)]))
  tab.click("Arrival")
  expect order(tab) == ["Bus 1", "Bus 2"]
  tab.click("Plan settings")
  enter(tab, "Clearance", "1.5")
  expect order(tab) == ["Bus 2", "Bus 1"]
  helpers.hold(tab, [(20.0, 45.0), (20.0, 55.0)])
  expect tab.texts(css(".bus-list .state")) == ["Way in doesn't start at an entrance", "Any time"]
  expect verdict(tab) == ["The buses can't all get in", "There's no accepted way in for bus 1."]
  expect tab.count(css("#map .track.refused")) == 1
}

test "a bus that would be parked in the entrance is told so" {
  tab = open_plan(lot_with_entrance([(53.0, 30.0), (200.0, 18.0)]))
  tab.click("Arrival")
  expect tab.texts(css(".bus-list .state")) == ["Any time", "Any time"]
  drag(tab, [(60.0, 30.0), (70.0, 30.0), (59.5, 30.0)])
  expect saved(tab).buses[0].at == Point(52.5, 30.0) and order(tab) == ["Bus 2", "Bus 1"]
  expect tab.texts(css(".bus-list .state"))
    == ["Any time", "Waits for 2 because it would be parked in the entrance"]
}

test "the page says that the buses can't all get in, whichever way it's showing" {
  tab = open_plan(crossed_ways())
  expect tab.texts(css(".bus-list li"))
    == ["1 Bus 1 Bay A Free to leave", "2 Bus 2 Bay B Free to leave"]
  expect tab.texts(css(".shut-out"))
    == ["The buses can't all get in. Buses 1 and 2 wait for one another to arrive."]
  tab.click("Arrival")
  expect verdict(tab)[..2] == ["The buses can't all get in", "1 waits for 2, which waits for 1."]
  expect order(tab) == [] and tab.count(css("#map .arrow")) == 2
}

test "a way in across a sidewalk is marked, and the departure order is still given" {
  var layout = lot_with_entrance([(200.0, 30.0)])
  layout.shapes.push(ground.rectangle(:sidewalk, Point(120.0, 0.0), Point(140.0, 60.0)))
  tab = open_plan(layout)
  expect order(tab) == ["Bus 1"]
  expect tab.texts(css(".shut-out"))
    == ["The buses can't all get in. There's no accepted way in for bus 1."]
  tab.click("Arrival")
  tab.click(css(".bus-row"))
  expect tab.texts(css("#map [transform^='translate(120 30) '] > .callout"))
    == ["Way in leaves the driveway here"]
}

test "the page fits a phone" {
  tab = open_plan(Plan { ..queue(), entrances: [Point(20.0, 30.0)] })
  tab.resize(375, 740)
  tab.click("Who blocks whom")
  expect not tab.overflows_horizontally(css("html, .tools, .trays"))
}

test "random use causes no panic" {
  set_time_limit(120s)
  open_plan(queue()).run_random_steps(80)
}
