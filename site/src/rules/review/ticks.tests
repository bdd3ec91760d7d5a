import ../examples { Example }
import ../geometry { Point }
import ../lots { bus_by_rear_axle, lot_with_entrance, one_exit_lot, queue, standoff, ticking }

fn order_with(layout: Plan, ticked: Str) -> Text {
  :order(turns) = Review.of_departures(ticking(layout, ticked)).verdict else return "no order"
  turns.map(it => "{layout.buses[it].name}").join(" ")
}

test "ticked buses go first, by bay, and the others follow as they were" {
  maple = Example.crowded_loop.plan()
  expect order_with(maple, "85") == "85 21 34 47 52 41 18 96 63 38 57 70 74 29"
  expect order_with(maple, "85 34") == "34 85 21 47 52 41 18 96 63 38 57 70 74 29"
  expect order_with(maple, "21") == "21 34 47 85 52 41 18 96 63 38 57 70 74 29"

  cedar = Example.angled_bays.plan()
  all_ten = "31 32 33 34 35 36 37 38 39 40"
  expect order_with(cedar, "40 35") == "35 40 31 32 33 34 36 37 38 39"
  expect order_with(cedar, all_ten) == all_ten
}

test "a ticked bus in bay AA goes after one in bay Z" {
  var layout =
    one_exit_lot(List.filled_by(3, i => bus_by_rear_axle("{i + 1}", 100.0, 18.0 + F64(i) * 12.0)))
  layout.buses[0].bay = "AA"
  layout.buses[2].bay = "Z"
  expect order_with(layout, "") == "1 2 3" and order_with(layout, "1 3") == "3 1 2"
}

test "a ticked bus that's blocked brings forward just those that it has to wait for" {
  // 52 waits for 47 and 85. 18 waits for 52, 85 and 41, and so for 47 too.
  maple = Example.crowded_loop.plan()
  expect order_with(maple, "52") == "47 85 52 21 34 41 18 96 63 38 57 70 74 29"
  expect order_with(maple, "18") == "47 85 52 41 18 21 34 96 63 38 57 70 74 29"

  // 85 has a later letter than 52, but blocks it. It needn't wait for 47.
  expect order_with(maple, "52 85") == "85 47 52 21 34 41 18 96 63 38 57 70 74 29"

  // 41 could go before 52, but has a later letter.
  expect order_with(maple, "52 41") == "47 85 52 41 21 34 18 96 63 38 57 70 74 29"
  expect order_with(queue(), "7 9 8 5") == "9 8 7 5"
}

test "a tick gives no order to a circle, or to a plan that lacks a path" {
  expect Review.of_departures(ticking(standoff(), "1")).verdict == :circles([[1, 2]])
  var layout = queue()
  layout.buses[0].waypoints = []
  expect order_with(layout, "5") == "no order"
}

test "ticks change no path, warning or wait, and nothing about arrivals" (ticks: [Bool; 4]) {
  var layout = lot_with_entrance([(100.0, 30.0), (200.0, 30.0), (200.0, 18.0), (200.0, 42.0)])
  layout.shapes.push(ground.rectangle(:sidewalk, Point(0.0, 45.0), Point(340.0, 60.0)))
  (leaving, arriving) = (Review.of_departures(layout), Review.of_arrivals(layout))
  for i, is_ticked in ticks { layout.buses[i].leaves_first = is_ticked }

  (left, arrived) = (Review.of_departures(layout), Review.of_arrivals(layout))
  expect (left.trips, left.blockers) == (leaving.trips, leaving.blockers)
  expect (arrived.trips, arrived.blockers, arrived.verdict)
    == (arriving.trips, arriving.blockers, arriving.verdict)
}
