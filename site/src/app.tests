import test_tabs { css, open_tab }
import ./helpers { open_plan, order, verdict }
import ./rules/geometry { Point }
import ./rules/lots { eastbound, lot, nose_to_tail, queue, standoff, straight, yard }

with test_tabs

test "the first visit shows fourteen buses, of which four can leave at once" {
  tab = open_tab("/")
  expect tab.count(css("#map .bus")) == 14
  expect tab.texts(css("#map .turn[data-standing=free]")) == ["1", "2", "3", "4"]
}

test "the order lists each bus after those that block it" {
  tab = open_plan(queue())
  expect verdict(tab) == ["Every bus can get out", "2 of 4 can leave without waiting."]
  expect tab.texts(css(".departures li")) == [
    "1 Bus 9 Bay B Free to leave",
    "2 Bus 5 Bay D Free to leave",
    "3 Bus 8 Bay C Waits for 9",
    "4 Bus 7 Bay A Waits for 9 and 8",
  ]
  expect tab.texts(css("#map .turn")) == ["4", "1", "3", "2"]
}

test "the table says who blocks whom, worst first" {
  tab = open_plan(queue())
  tab.click("Who blocks whom")
  expect tab.texts(css(".blocking tbody tr"))
    == ["9 buses 8 and 7 Nobody", "8 bus 7 9", "7 Nobody 9 and 8", "5 Nobody Nobody"]
}

test "a circle is named, and no order is given" {
  tab = open_plan(standoff())
  expect verdict(tab)[..2] == ["Gridlock: there's no order", "1 waits for 2, which waits for 1."]
  expect order(tab) == [] and tab.texts(css("#map .turn")) == ["…", "↻", "↻"]
}

test "buses that are parked on top of each other are told apart from other circles" {
  tab = open_plan(yard([eastbound("1", 50.0, 30.0), eastbound("2", 50.0, 38.5)]))
  expect verdict(tab)[..2]
    == ["Gridlock: there's no order", "1 and 2 are parked less than 1 ft apart."]
}

test "buses that are parked nose to tail leave from the front" {
  tab = open_plan(nose_to_tail(0.5))
  expect tab.texts(css(".departures li")) == [
    "1 Bus 3 Bay C Free to leave",
    "2 Bus 2 Bay B Waits for 3",
    "3 Bus 1 Bay A Waits for 3 and 2",
  ]
}

test "buses that touch are all named in circles" {
  tab = open_plan(nose_to_tail(0.0))
  expect verdict(tab)[..3] == [
    "Gridlock: there's no order",
    "1 and 2 are parked less than 1 ft apart.",
    "3 and 2 are parked less than 1 ft apart.",
  ]
  expect order(tab) == []
}

test "a path that stops short of a bus that's parked across its exit waits for that bus" {
  var layout =
    yard([eastbound("2", 50.0, 30.0, to_x: 260.5), eastbound("1", 279.0, 30.0, to_x: 305.0)])
  layout.exits.push(Point(320.0, 30.0))
  tab = open_plan(layout)
  expect order(tab) == ["Bus 1", "Bus 2"]
  expect tab.texts(css(".departures .state"))
    == ["Free to leave", "Waits for 1, which is parked in the exit"]
  tab.click("Who blocks whom")
  expect tab.texts(css(".blocking tbody tr"))
    == ["1 bus 2 Nobody", "2 Nobody 1, which is parked in the exit"]
  tab.click("Printout")
  expect tab.texts(css(".turns tbody tr"))
    == ["1 1 B Free to leave", "2 2 A Waits for 1, which is parked in the exit"]
}

test "two buses that are parked in the exit that they both leave by are a circle" {
  tab = open_plan(yard([
    eastbound("1", 245.0, 24.0, to_x: 285.0),
    eastbound("2", 245.0, 36.0, to_x: 285.0),
  ]))
  expect verdict(tab)[..2] == [
    "Gridlock: there's no order",
    "1 waits for 2, which waits for 1. Buses 1 and 2 are parked in the exit.",
  ]
  expect order(tab) == []
}

test "a path that stops short holds back the order" {
  tab = open_plan(lot([straight("1", 80.0, 20.0, 280.0), straight("2", 80.0, 40.0, 200.0)]))
  expect verdict(tab) == ["No order yet", "There's no accepted path for bus 2."]
  expect order(tab) == []
  expect tab.texts(css(".departures .state")) == ["Free to leave", "Path doesn't end at an exit"]
}

test "the page fits a phone" {
  tab = open_plan(queue())
  tab.resize(375, 740)
  tab.click("Who blocks whom")
  expect not tab.overflows_horizontally(css("html, .tools, .trays"))
}

test "random use causes no panic" {
  set_time_limit(120s)
  open_plan(queue()).run_random_steps(80)
}
