// A figure that the page gives as a limit has to be true as it's written.
import test_tabs { BrowserTab, css }
import ./helpers { open_plan, save_elsewhere }
import ./rules/geometry { Point }
import ./rules/lots { bus_by_middle, bus_by_rear_axle, one_exit_lot, two_exit_lot }

fn figure_after(tab: BrowserTab, phrase: Str) -> F64 {
  sentences = tab.texts(css(".turns p, .verdict p, .report span")).join(" ")
  (_, some(rest)) = sentences.cut_text(phrase) else panic("the page doesn't say {phrase}")
  rest.cut(' ').0.to_float() else panic("there's no figure")
}

test "buses keep at least the clearance that's printed" with test_tabs {
  layout = two_exit_lot([bus_by_middle("1", 80.0, 30.0, 280.0)])
  tab = open_plan(layout)
  tab.click("Printout")
  for digit in 0..10 {
    entered = 0.7 + F64(digit) / 100.0
    save_elsewhere(tab, Plan { ..layout, clearance: entered })
    expect entered - 0.01 < figure_after(tab, "at least ") <= entered
  }
}

test "buses that are said to be parked less than some distance apart really are" with test_tabs {
  tab = open_plan(two_exit_lot([]))
  for digit in 0..10 {
    entered = 0.7 + F64(digit) / 100.0
    gap = entered - 0.005
    pair = [bus_by_middle("1", 80.0, 20.0, 280.0), bus_by_middle("2", 80.0, 28.0 + gap, 280.0)]
    save_elsewhere(tab, Plan { ..two_exit_lot(pair), clearance: entered })
    expect gap < figure_after(tab, "less than ") < entered + 0.01
  }
}

test "a path suits a bus whose tightest turn is the one that's given for it" with test_tabs {
  tab = open_plan(two_exit_lot([]))
  for digit in 0..10 {
    var layout = two_exit_lot([bus_by_middle("1", 229.0 + F64(digit) / 10.0, 10.0, 280.0)])
    layout.buses[0].waypoints = [Point(280.0, 30.0)]
    save_elsewhere(tab, layout)
    tab.click("Order")
    tab.click(css(".bus-row"))
    tab.click("Details")
    layout.buses[0].build.turn_radius = figure_after(tab, "no tighter than ")
    expect Review.of_departures(layout).verdict == :order([0])
    layout.buses[0].build.turn_radius += 0.1
    expect Review.of_departures(layout).verdict == :unfinished
  }
}

test "a bus is said to be parked in the exit only where that's the one reason for a wait" {
  layout = one_exit_lot([
    bus_by_rear_axle("1", 50.0, 30.0),
    bus_by_rear_axle("2", 150.0, 30.0),
    bus_by_rear_axle("3", 245.0, 18.0, to_x: 285.0),
    bus_by_rear_axle("4", 245.0, 42.0, to_x: 285.0),
    bus_by_rear_axle("5", 50.0, 18.0),
  ])
  expect [0, 1, 2, 4].map(it => status(layout, Review.of_departures(layout), it)) == [
    "Waits for 2, and for 3 and 4, which are parked in the exit",
    "Waits for 3 and 4, which are parked in the exit",
    "Waits for 4, which is parked in the exit",
    "Waits for 3, and for 4, which is parked in the exit",
  ]
}

test "in a circle, a bus that's in the way as well isn't said to be parked in the exit" {
  layout = one_exit_lot([
    bus_by_rear_axle("1", 234.0, 30.0),
    bus_by_rear_axle("2", 276.0, 30.0, to_x: 300.0),
  ])
  expect circle(layout, Review.of_departures(layout), [0, 1])
    == "1 waits for 2, which waits for 1. Bus 1 is parked in the exit."
}

test "a circle of buses that are nose to tail isn't put down to how close they're parked" {
  layout = lots.doubling_back(0.5, 0.3)
  expect circle(layout, Review.of_departures(layout), [0, 1]) == "1 waits for 2, which waits for 1."
}

test "a bus is said to be parked in the entrance only where that's the one reason for its wait" {
  layout = lots.lot_with_entrance([(52.5, 30.0), (200.0, 18.0), (200.0, 30.0)])
  expect status(layout, Review.of_arrivals(layout), 0)
    == "Waits for 3, and for 2 because it would be parked in the entrance"
  pair = lots.lot_with_entrance([(40.0, 24.0), (40.0, 36.0)])
  expect circle(pair, Review.of_arrivals(pair), [0, 1])
    == "1 waits for 2, which waits for 1. Buses 1 and 2 would be parked in the entrance."
}
