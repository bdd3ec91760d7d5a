import json
import test_tabs { css }
import ../helpers { click_at, open_plan, order, save_elsewhere, saved }
import ../rules/lots { queue, standoff }
import ../rules/plan { Plan, lettered_in_order }

with test_tabs

test "a removal can be undone and redone, and outlasts a reload" {
  tab = open_plan(queue())
  click_at(tab, 180.0, 35.0)
  tab.press("delete")
  tab.press("delete")
  expect order(tab) == ["Bus 8", "Bus 5", "Bus 7"]
  tab.press("ctrl+z")
  expect saved(tab) == queue() and tab.is_disabled("Undo")
  tab.click("Redo")
  tab.reload()
  expect order(tab) == ["Bus 8", "Bus 5", "Bus 7"]
}

test "keys move and turn a bay" {
  tab = open_plan(queue())
  click_at(tab, 80.0, 25.0)
  for key in ["up", "shift+right", "]", "]", "["] { tab.press(key) }
  moved = saved(tab).buses[3]
  expect moved.middle().distance_to(Point(85.0, 24.5)) < 1e-6
  expect moved.heading.to_degrees().is_near(1.0, 1e-6)
}

test "Undo can't erase what another tab has saved" {
  tab = open_plan(queue())
  click_at(tab, 80.0, 25.0)
  tab.press("up")
  expect tab.is_enabled("Undo")
  tab.store(:local, "plan", json.encode(standoff()))
  expect tab.is_disabled("Undo") and tab.is_visible("Gridlock: there's no order")
}

test "whatever another tab does to the buses, no other bus becomes the selected one" {
  tab = open_plan(queue())
  buses = queue().buses
  for changed in [buses[1..], buses[..1] + buses[2..], buses.reversed(), standoff().buses + buses] {
    for name in ["7", "9", "8", "5"] {
      save_elsewhere(tab, queue())
      tab.click(css(".bus-row", showing: "Bus {name}"))
      save_elsewhere(tab, Plan { ..queue(), buses: lettered_in_order(changed) })
      expect tab.texts(css(".bus-row[aria-pressed=true] strong")).all(it => it == "Bus {name}")
    }
  }
}

test "each key that moves something is one step of Undo, however long it's held" {
  tab = open_plan(queue())
  tab.click(css(".bus-row", showing: "Bus 5"))
  tab.focus(css("#map"))
  var plans: List<Plan> = [queue()]
  for key in ["left", "left", "right", "up", "down", "[", "]"] {
    tab.key_down(key)
    pressed = saved(tab)
    for _ in 0..3 { tab.key_repeat(key) }
    tab.key_up(key)
    expect saved(tab) != pressed
    plans.push(saved(tab))
  }

  for step in reverse 0..plans.size - 1 {
    tab.click("Undo")
    expect saved(tab) == plans[step]
  }
}
