import test_tabs { css, wait }
import ../helpers { click_at, enter, open_plan }
import ../rules/geometry { Point }
import ../rules/plan { WayIn }
import ../rules/lots { lot_with_entrance, queue, standoff }

with test_tabs

test "the dismissal plays in order, and ends with the lot empty" {
  tab = open_plan(queue())
  tab.set_frame_rate(5)
  tab.click("Run the dismissal")

  // Bus 7 starts fourth, after three gaps of 3.07 s, and drives 184 ft in 25.1 s.
  tab.type("Time", "10")
  expect tab.texts(css(".clock")) == ["0:02 / 0:34 at 5 mph"]
  expect tab.attribute(css(".bus[data-bus='9'] > g"), "transform")
    == "translate(188 35) rotate(0.0)"
  expect tab.texts(css("#map .turn")) == ["4", "3", "2"]
  tab.click("Play")
  wait(6s)
  expect tab.count(css("#map .bus")) == 0 and tab.is_visible("Play")
  tab.click("Done")
  expect tab.count(css("#map .bus")) == 4
}

test "in a gridlock there's no dismissal, but one bus can be driven until the plan changes" {
  tab = open_plan(standoff())
  expect not tab.is_visible("Run the dismissal")
  click_at(tab, 120.0, 30.0)
  tab.click("Drive it")
  expect tab.is_visible("Pause")
  enter(tab, "Length", "38")
  expect not tab.is_visible("Pause") and tab.count(css("#map .turn")) == 3
}

test "the arrival plays in order, from an empty lot to a full one" {
  tab = open_plan(lot_with_entrance([(100.0, 30.0), (150.0, 30.0), (200.0, 30.0)]))
  tab.set_frame_rate(5)
  tab.click("Arrival")
  tab.click("Run the arrival")
  tab.type("Time", "2")
  expect tab.texts(css("#map .bus")) == ["3"] and tab.count(css("#map .turn")) == 0
  expect tab.attribute(css(".bus > g"), "transform") == "translate(0.01 30) rotate(0.0)"
  tab.click("Play")
  wait(6s)
  expect tab.texts(css("#map .turn")) == ["3", "2", "1"] and tab.is_visible("Play")
  expect tab.attribute(css(".bus[data-bus='2'] > g"), "transform")
    == "translate(150 30) rotate(0.0)"
  tab.click("Departure")
  expect tab.is_visible("Run the dismissal")
}

test "a bus that's driven along a refused way in stays where that ends" {
  var layout = lot_with_entrance([(200.0, 30.0)])
  layout.buses[0].way_in = WayIn { waypoints: [Point(20.0, 30.0), Point(123.0, 30.0)] }
  tab = open_plan(layout)
  tab.set_frame_rate(5)
  tab.click("Arrival")
  expect not tab.is_visible("Run the arrival")
  click_at(tab, 200.0, 30.0)
  expect tab.texts(css("#map .callout")) == ["Bus stops more than 6 in out of its bay"]
  tab.click("Drive it")
  wait(6s)
  expect tab.attribute(css(".bus > g"), "transform") == "translate(100 30) rotate(0.0)"
}
