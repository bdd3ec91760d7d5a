import test_tabs { css, role }
import ../helpers { click_at, drag, hold, open_plan, order, saved, verdict }
import ../rules/geometry { Point }
import ../rules/lots { two_exit_lot }
import ../rules/plan { Plan }

with test_tabs

test "a plan is drawn from an empty field to a departure order" {
  tab = open_plan(Plan.empty())
  expect verdict(tab)[0] == "No buses yet"
  tab.click("Driveway")
  drag(tab, [(-150.0, -20.0), (150.0, 20.0)])
  tab.click("Exit")
  click_at(tab, 110.0, 0.0)
  tab.click("Bus")
  for x in [-100.0, -50.0] { click_at(tab, x, 12.0) }
  expect verdict(tab)[1] == "There's no accepted path for buses 1 and 2."
  tab.click("Path")
  for x in [-100.0, -50.0] { drag(tab, [(x, 15.0), (110.0, 10.0)]) }
  expect order(tab) == ["Bus 2", "Bus 1"]
}

test "a bus pulls up to the curb with its door toward it, and a double click adds just one" {
  tab = open_plan(two_exit_lot([]))
  tab.press("b")
  for (x, y) in [(100.0, 50.5), (100.0, 50.5), (100.0, 2.0), (200.0, 40.0)] { click_at(tab, x, y) }
  expect saved(tab).buses.map(it => (it.middle().y.round(), it.heading.cos()))
    == [(55.0, 1.0), (5.0, -1.0), (40.0, 1.0)]
}

test "corners line up, can be taken back, and close on the first" {
  tab = open_plan(Plan.empty())
  tab.click("Sidewalk")
  for (x, y) in [(10.0, 10.0), (70.0, 12.0), (150.0, 90.0)] { click_at(tab, x, y) }
  tab.press("backspace")
  tab.point_at(css("#map"), 100.0, 50.0)
  expect tab.texts(css("#map .length")) == ["50 ft"]
  for (x, y) in [(100.0, 50.0), (11.0, 11.0)] { click_at(tab, x, y) }
  expect saved(tab).shapes[0].corners.map(it => (it.at.x, it.at.y))
    == [(10.0, 10.0), (70.0, 10.0), (100.0, 50.0)]
  expect tab.is_visible(role(:heading, "Sidewalk 90 ft by 40 ft"))
}

test "a shape that's abandoned or has no area isn't added" {
  tab = open_plan(Plan.empty())
  tab.click("Building")
  for x in [10.0, 50.0, 90.0] { click_at(tab, x, 10.0) }
  tab.click("Finish")
  expect tab.is_visible("A shape needs three corners that aren't in a line.")
  tab.click("Lawn")
  hold(tab, [(10.0, 10.0), (60.0, 60.0)])
  expect tab.count(css("#map .surface")) == 1
  tab.press("escape")
  tab.point_at(css("#map"), 70.0, 70.0)
  tab.pointer_up()
  expect saved(tab) == Plan.empty() and tab.count(css("#map .surface")) == 0
}

test "choosing the tool that's already in hand keeps the corners that have been clicked" {
  tab = open_plan(Plan.empty())
  tab.click("Sidewalk")
  click_at(tab, 10.0, 10.0)
  tab.click("Sidewalk")
  click_at(tab, 70.0, 10.0)
  tab.press("s")
  click_at(tab, 70.0, 50.0)
  tab.press("enter")
  expect saved(tab).shapes.map(it => it.corners.size) == [3]
}

test "an entrance is placed, moved and removed like an exit, even on top of one" {
  tab = open_plan(two_exit_lot([]))
  tab.click("Entrance")
  click_at(tab, 20.2, 29.9)
  expect saved(tab) == Plan { ..two_exit_lot([]), entrances: [Point(20.0, 30.0)] }
  drag(tab, [(20.0, 30.0), (60.0, 25.0)])
  tab.press("right")
  moved = Plan { ..two_exit_lot([]), entrances: [Point(60.5, 25.0)] }
  expect saved(tab) == moved
  tab.click("Remove entrance")
  expect saved(tab) == two_exit_lot([]) and tab.count(css("#map .entrance")) == 0
  tab.click("Undo")
  tab.reload()
  expect saved(tab) == moved and tab.texts(css("#map .entrance")) == ["ENTRANCE"]
}
