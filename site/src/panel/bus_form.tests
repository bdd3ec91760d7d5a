// A bus's number and measurements. Its tick box is in leaves_first.tests.
import test_tabs { BrowserTab, css, open_tab }
import ../helpers { click_at, enter, open_plan, order, saved, show_details, verdict }
import ../rules/geometry { Point }
import ../rules/lots { bus_by_middle, queue, two_exit_lot }

with test_tabs

test "each field sets its own measurement" {
  tab = open_plan(queue())
  click_at(tab, 180.0, 35.0)
  tab.type("Kind", "Flat front (type D)")
  expect tab.value("Wheelbase") == "20"
  enter(tab, "Length", "36.5")
  enter(tab, "Wheelbase", "19")
  enter(tab, "Tightest turn", "31")
  enter(tab, "Width", "7")
  enter(tab, "Front overhang", "6")
  expect saved(tab).buses[1].build
    == Measurements { length: 36.5, width: 7.0, wheelbase: 19.0, nose: 6.0, turn_radius: 31.0 }
  expect tab.texts(css(".side-view text")) == ["11.5 ft", "19 ft", "6 ft"]
}

test "an accepted path is refused once its bus can't turn that tightly" {
  var layout = two_exit_lot([bus_by_middle("1", 229.36, 10.0, 280.0)])
  layout.buses[0].waypoints = [Point(280.0, 30.0)]
  tab = open_plan(layout)
  click_at(tab, 229.0, 10.0)
  expect tab.is_visible("Drives 40 ft, turning no tighter than 50.8 ft")
  enter(tab, "Tightest turn", "50.7")
  expect verdict(tab)[0] == "Every bus can get out"
  enter(tab, "Tightest turn", "50.9")
  expect tab.is_visible("Path turns too tightly") and order(tab) == []
}

test "a wheelbase in inches, and a number that's taken or blank, are turned down" {
  tab = open_plan(queue())
  click_at(tab, 180.0, 35.0)
  enter(tab, "Wheelbase", "276")
  expect tab.is_visible("Bus 9 wasn't changed. The wheelbase has to be from 8 to 35 ft.")
    and tab.value("Wheelbase") == "23"
  enter(tab, "Number", " 8 ")
  expect tab.is_visible("Bus 9 wasn't changed. There's already a bus 8.")
  enter(tab, "Number", " ")
  expect tab.is_visible("Bus 9 wasn't changed. A bus's number has 1 to 6 characters.")
    and saved(tab) == queue()
  enter(tab, "Number", "K-2")
  expect tab.count(css("[data-kind=error]")) == 3 and order(tab)[0] == "Bus K-2"
}

fn measurements(tab: BrowserTab) -> List<Text> {
  ["Length", "Wheelbase", "Tightest turn", "Width", "Front overhang"].map(it => tab.value(it))
}

fn kind(tab: BrowserTab) -> List<Text> { tab.texts(css("[aria-label=Kind] option:checked")) }

test "a kind sets all five measurements, as one step of Undo" {
  set_time_limit(120s)
  tab = open_tab("/")
  show_details(tab, "85")
  enter(tab, "Length", "38")
  expect kind(tab) == ["As measured"]
  tab.type("Kind", "Small (type A)")
  expect measurements(tab) == ["24", "13", "27", "7.5", "3"] and tab.value("Number") == "85"
  expect kind(tab) == ["Small (type A)"]
  tab.click("Undo")
  expect measurements(tab) == ["38", "20", "33", "8", "7"] and kind(tab) == ["As measured"]
}

test "a number is taken even if another bus has it in small letters" {
  set_time_limit(120s)
  tab = open_tab("/")
  show_details(tab, "85")
  enter(tab, "Number", "a1")
  show_details(tab, "96")
  enter(tab, "Number", "A1")
  expect tab.is_visible("Bus 96 wasn't changed. There's already a bus A1.")
  expect tab.value("Number") == "96"
  expect [8, 10].map(it => saved(tab).buses[it].name) == ["a1", "96"]
}
