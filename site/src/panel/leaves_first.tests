// Leaves first, from its tick box to the list, the map, the rehearsal and the printout.
import json
import test_tabs { BrowserTab, css }
import ../helpers { click_at, drag, enter, open_plan, order, printed, saved, show_details }
import ../rules/examples { Example }
import ../rules/lots { bus_by_rear_axle, one_exit_lot, queue, standoff, ticking }

with test_tabs

const hint = "Any bus that blocks it still leaves before it."

// It unticks a bus that's ticked.
fn tick(tab: BrowserTab, name: Str) {
  show_details(tab, name)
  tab.click("Leaves first")
}

fn listed(tab: BrowserTab) -> Text { order(tab).join(" ").replace("Bus ", "") }

fn long_routes(tab: BrowserTab) -> List<Text> {
  tab.click("Order")
  tab.texts(css(".bus-row .about > :has(.badge)"))
}

fn printed_order(tab: BrowserTab) -> Text { printed(tab, ".turns tbody td:nth-child(2)").join(" ") }

test "a ticked bus leads the list, the map, the dismissal and the printout" {
  set_time_limit(120s)
  maple = Example.crowded_loop.plan()
  tab = open_plan(maple)
  untouched = printed(tab, ".arrivals, .markings")
  tick(tab, "85")
  expect tab.is_checked("Leaves first") and not tab.is_visible(hint)
  expect listed(tab) == "85 21 34 47 52 41 18 96 63 38 57 70 74 29"
  expect long_routes(tab) == ["Bus 85 Bay I Long route"]
  expect tab.texts(css("#map .turn")).join(" ") == "2 3 4 5 7 9 12 14 1 6 8 10 11 13"
  expect printed_order(tab) == "85 (Long route) 21 34 47 52 41 18 96 63 38 57 70 74 29"
  expect printed(tab, ".arrivals, .markings") == untouched

  // A bus loses its turn number as it sets off.
  tab.set_frame_rate(5)
  tab.click("Run the dismissal")
  tab.type("Time", "10")
  expect tab.texts(css("#map .turn")).join(" ") == "2 3 4 5 7 9 12 14 6 8 10 11 13"

  tab.click("Arrival")
  expect listed(tab) == "21 34 47 52 18 63 70 29 85 41 96 38 57 74" and long_routes(tab) == []
}

test "each tick is one step of Undo, and unticking gives the printout as it was" {
  set_time_limit(120s)
  maple = Example.crowded_loop.plan()
  tab = open_plan(maple)
  as_today = printed(tab, "section")
  for name in ["85", "34"] { tick(tab, name) }
  expect listed(tab) == "34 85 21 47 52 41 18 96 63 38 57 70 74 29"
  expect tab.texts(css(".bus-list li"))[0]
    == "1 Bus 34 Bay B Long route Free to leave Tail swings 0.6 ft over the sidewalk"
  tab.click("Undo")
  expect listed(tab) == "85 21 34 47 52 41 18 96 63 38 57 70 74 29"
  tick(tab, "85")
  expect listed(tab) == "21 34 47 85 52 41 18 96 63 38 57 70 74 29" and long_routes(tab) == []
  expect printed(tab, "section") == as_today and saved(tab) == maple
  tab.click("Undo")
  expect saved(tab) == ticking(maple, "85")
}

test "a bus that was first anyway is still marked" {
  tab = open_plan(Example.crowded_loop.plan())
  tick(tab, "21")
  expect long_routes(tab) == ["Bus 21 Bay A Long route"]
  expect printed_order(tab) == "21 (Long route) 34 47 85 52 41 18 96 63 38 57 70 74 29"
}

test "a ticked bus that's blocked goes straight after its blockers, and the page says so" {
  tab = open_plan(queue())
  tick(tab, "7")
  expect tab.is_visible(hint)
  expect printed(tab, ".turns tbody tr") == [
    "1 9 B Free to leave",
    "2 8 C Waits for 9",
    "3 7 (Long route) A Waits for 9 and 8",
    "4 5 D Free to leave",
  ]
}

test "a tick is listed in a gridlock too, which still has no order" {
  tab = open_plan(standoff())
  tick(tab, "1")
  expect order(tab) == [] and long_routes(tab) == ["Bus 1 Bay B Long route"]
}

test "the tick box works by keyboard, and so does undoing it" {
  tab = open_plan(queue())
  show_details(tab, "5")
  tab.focus("Front overhang")
  tab.press("tab")
  tab.press("space")
  expect saved(tab) == ticking(queue(), "5") and tab.is_focused("Leaves first")
  tab.press("ctrl+z")
  expect saved(tab) == queue() and not tab.is_checked("Leaves first")
}

test "ticks outlast a reload, and Save and Open" {
  cedar = Example.angled_bays.plan()
  tab = open_plan(cedar)
  for name in ["40", "35"] { tick(tab, name) }
  tab.click("Save")
  file = tab.downloads()[0]
  tab.reload()
  expect listed(tab) == "35 40 31 32 33 34 36 37 38 39"

  helpers.save_elsewhere(tab, cedar)
  tab.add_file(file.name, "application/json", file.body)
  tab.type(css("header input[type=file]"), file.name)
  expect listed(tab) == "35 40 31 32 33 34 36 37 38 39" and saved(tab) == ticking(cedar, "35 40")
}

test "a tick stays with a bus that's renumbered, and a new bus or an older file has none" {
  set_time_limit(120s)
  maple = Example.crowded_loop.plan()
  tab = open_plan(maple)
  as_today = printed(tab, "section")
  tick(tab, "85")
  enter(tab, "Number", "86")
  expect tab.is_checked("Leaves first") and order(tab)[0] == "Bus 86"

  // A new bus is built like the last one.
  tick(tab, "74")
  tab.click("Bus")
  click_at(tab, 200.0, 185.0)
  expect long_routes(tab) == ["Bus 86 Bay I Long route", "Bus 74 Bay N Long route"]
  expect saved(tab).buses.size == 15

  older = json.encode(maple).replace(`,"leaves_first":false`, "")
  expect not older.contains("leaves_first")
  tab.add_file("old.json", "application/json", older.bytes)
  tab.type(css("header input[type=file]"), "old.json")
  tab.click("Replace")
  expect long_routes(tab) == [] and printed(tab, "section") == as_today
}

test "a tick stays with a bus that's moved, measured or given a path, as others are removed" {
  tab = open_plan(
    one_exit_lot(List.filled_by(3, i => bus_by_rear_axle("{i + 1}", 100.0, 18.0 + F64(i) * 12.0)))
  )
  tick(tab, "3")
  enter(tab, "Length", "38")
  drag(tab, [(105.0, 42.0), (125.0, 42.0)])
  tab.click("Find a path")
  tab.click("Path")
  drag(tab, [(125.0, 42.0), (200.0, 42.0), (275.0, 42.0)])
  edited = saved(tab).buses[2]
  expect (edited.build.length, edited.at.x) == (38.0, 120.0) and edited.waypoints.last()?.x == 275.0
  expect listed(tab) == "3 1 2"

  show_details(tab, "1")
  tab.click("Remove bus")
  expect listed(tab) == "3 2" and long_routes(tab) == ["Bus 3 Bay C Long route"]
}

expect Example.all.all(example => example.plan().buses.all(it => not it.leaves_first))
