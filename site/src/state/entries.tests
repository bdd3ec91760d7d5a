// What becomes of an entry that isn't ended with Enter.
import test_tabs { BrowserTab, css }
import ../helpers {
  click_at, enter, open_on_tablet, open_plan, printed, save_elsewhere, saved, tap_at, verdict,
}
import ../rules/examples { Example }
import ../rules/lots { queue }
import ../rules/plan { Plan }

with test_tabs

test "an entry that's left by a click on another bus goes to the first" {
  tab = open_plan(queue())
  click_at(tab, 180.0, 35.0)
  tab.type("Length", "35")
  click_at(tab, 80.0, 25.0)
  expect saved(tab).buses.map(it => it.build.length) == [40.0, 35.0, 40.0, 40.0]
  expect tab.value("Length") == "40"
}

test "a measurement that's turned down is still reported if she has gone on to the next bus" {
  tab = open_plan(queue())
  click_at(tab, 180.0, 35.0)
  tab.type("Wheelbase", "33")
  click_at(tab, 80.0, 25.0)
  expect saved(tab) == queue() and tab.has_text(css("body"), "4 ft more than the wheelbase")
}

test "whichever field turns an entry down, the reason outlasts its panel" {
  tab = open_plan(queue())
  for (y, field, reason) in [
    (35.0, "Number", "1 to 6 characters"),
    (35.0, "Length", "15 to 60 ft"),
    (35.0, "Wheelbase", "8 to 35 ft"),
    (35.0, "Tightest turn", "up to 100 ft"),
    (35.0, "Width", "6 to 9 ft"),
    (35.0, "Front overhang", "1 to 12 ft"),
    (10.0, "Radius of every corner", "0 to 200 ft"),
    (-10.0, "Clearance", "0.1 to 5 ft"),
  ] {
    tab.click("Plan settings")
    click_at(tab, 180.0, y)
    tab.click("Details")
    tab.type(field, "1234567")
    tab.click("Order")
    expect saved(tab) == queue() and tab.has_text(css("body"), reason)
  }
}

test "an entry doesn't go to another bus when another tab removes one" {
  tab = open_plan(queue())
  click_at(tab, 180.0, 35.0)
  tab.type("Length", "35")
  fewer = Plan { ..queue(), buses: queue().buses[1..] }
  save_elsewhere(tab, fewer)
  tab.press("enter")
  expect saved(tab).buses[1..] == fewer.buses[1..]
}

// On Maple Street, the middle of bus 85 is at (118, 18), and that of bus 96 at (222, 18).
test "a tightest turn that's left by a tap on another bus is taken, for the first" {
  set_time_limit(120s)
  maple = Example.crowded_loop.plan()
  tab = open_on_tablet(maple)
  tap_at(tab, 118.0, 18.0)
  tab.type("Tightest turn", "60")
  tap_at(tab, 222.0, 18.0)
  expect tab.value("Number") == "96" and tab.value("Tightest turn") == "36"
  expect saved(tab).buses[8].build.turn_radius == 60.0
  expect verdict(tab) == ["No order yet", "There's no accepted path for bus 85."]
  expect printed(tab, ".turns tbody tr") == []
  tab.tap("Undo")
  expect saved(tab) == maple and verdict(tab)[0] == "Every bus can get out"
  expect printed(tab, ".turns tbody tr").size == 14
}

test "so are a number and the clearance, and what isn't a number is turned down" {
  set_time_limit(120s)
  tab = open_on_tablet(Example.crowded_loop.plan())
  tap_at(tab, 118.0, 18.0)
  tab.type("Number", "86")
  tap_at(tab, 170.0, 100.0)
  expect saved(tab).buses.first_where(it => it.bay == "I")?.name == "86"

  tab.tap("Plan settings")
  tab.type("Clearance", "2")
  tap_at(tab, 118.0, 18.0)
  before = saved(tab)
  expect before.clearance == 2.0

  tab.type("Tightest turn", "60 ft")
  tap_at(tab, 222.0, 18.0)
  expect tab.value("Number") == "96" and saved(tab) == before
  expect tab.has_text(css("body"), "Bus 86 wasn't changed.")
}

// On a desktop, 85's Tightest turn has 50 typed in it, which is too wide for its path.
fn maple_with_entry() -> BrowserTab {
  tab = open_plan(Example.crowded_loop.plan())
  tab.resize(1400, 900)
  click_at(tab, 118.0, 18.0)
  tab.type("Tightest turn", "50")
  tab
}

test "a click on Leaves first ends an entry, and ticks the bus" {
  set_time_limit(120s)
  tab = maple_with_entry()
  tab.click("Leaves first")
  expect saved(tab).buses[8].build.turn_radius == 50.0 and tab.is_checked("Leaves first")
  expect helpers.order(tab) == []
  expect tab.texts(css(".bus-row .about > :has(.badge)")) == ["Bus 85 Bay I Long route"]
}

test "a click on Find a path ends an entry, and finds a path for the bus as it now is" {
  set_time_limit(120s)
  tab = maple_with_entry()
  tab.click("Find a path")
  expect saved(tab).buses[8].build.turn_radius == 50.0
  expect verdict(tab)[0] == "Every bus can get out"
}

test "a click on the Order tab ends an entry, and shows that tab" {
  set_time_limit(120s)
  tab = maple_with_entry()
  tab.click("Order")
  expect saved(tab).buses[8].build.turn_radius == 50.0 and tab.count(css(".bus-row")) == 14
}

type Panel = bus | plan | shape | corner

// Each field that's typed in, with an entry that it takes.
table Typed   | panel: Panel | label: Str               | entry: Str {
  number      | :bus         | "Number"                 | "86"
  length      | :bus         | "Length"                 | "38"
  wheelbase   | :bus         | "Wheelbase"              | "21"
  turn        | :bus         | "Tightest turn"          | "60"
  width       | :bus         | "Width"                  | "7"
  nose        | :bus         | "Front overhang"         | "6"
  school      | :plan        | "School"                 | "Elm Park"
  clearance   | :plan        | "Clearance"              | "1.5"
  all_corners | :shape       | "Radius of every corner" | "10"
  one_corner  | :corner      | "Curb radius"            | "25"
}

// It starts afresh on the queue, with nothing selected and no notices.
fn show_panel(tab: BrowserTab, panel: Panel) {
  save_elsewhere(tab, queue())
  tab.reload()
  match panel {
    :bus => tap_at(tab, 180.0, 35.0)
    :plan => tab.tap("Plan settings")
    :shape | :corner => tap_at(tab, 100.0, 10.0)
  }

  if panel == :corner { tap_at(tab, 300.0, 0.0) }
}

type WayOut = tap_bus | tap_lawn | drag_bus | click_bus | tap_tab | reload

fn leave(tab: BrowserTab, way: WayOut) {
  match way {
    :tap_bus => tap_at(tab, 80.0, 25.0)
    :tap_lawn => tap_at(tab, 150.0, -20.0)
    :drag_bus => {
      tab.finger_down(css("#map"), 80.0, 25.0)
      tab.finger_move(css("#map"), 80.0, 10.0)
      tab.finger_up()
    }
    :click_bus => click_at(tab, 80.0, 25.0)
    :tap_tab => tab.tap("Order")
    :reload => tab.reload()
  }
}

fn is_turned_down(tab: BrowserTab) -> Bool { tab.has_text(css("body"), "wasn't changed") }

test "the tests below know of every field, and so do the listeners" {
  tab = open_on_tablet(queue())
  for panel in Panel.all {
    show_panel(tab, panel)
    known = Typed.all.count(it => it.panel == panel)
    expect tab.count(css("aside input:not([type=checkbox], [type=file])")) == known
    expect tab.count(css(".{field_class}")) == known
  }
}

test "however a field is left, it's as if Enter had been pressed first" {
  set_time_limit(300s)
  tab = open_on_tablet(queue())
  way = each(WayOut.all)
  for field in Typed.all.filter(it => way == :tap_bus or it is :turn | :clearance) {
    show_panel(tab, field.panel)
    enter(tab, field.label, field.entry)
    expect saved(tab) != queue()
    leave(tab, way)
    with_enter = saved(tab)

    show_panel(tab, field.panel)
    tab.type(field.label, field.entry)
    leave(tab, way)
    expect saved(tab) == with_enter and not is_turned_down(tab)
  }
}

test "an entry that can't be read is turned down with a notice, in any field" {
  set_time_limit(120s)
  tab = open_on_tablet(queue())
  entry = each("", "about 60 ft")
  for field in Typed.all.filter(it => it != :school) {
    show_panel(tab, field.panel)
    tab.type(field.label, entry)
    leave(tab, :tap_bus)
    expect is_turned_down(tab) and saved(tab) == queue()
  }
}

test "so is one whose field is taken away, by Escape or by a change in another tab" {
  set_time_limit(120s)
  tab = open_on_tablet(queue())
  for field in Typed.all {
    show_panel(tab, field.panel)
    tab.type(field.label, field.entry)
    tab.press("escape")
    expect is_turned_down(tab) and saved(tab) == queue()
  }

  show_panel(tab, :bus)
  tab.type("Length", "38")
  save_elsewhere(tab, lots.standoff())
  expect is_turned_down(tab) and saved(tab) == lots.standoff()
}

// Its bus's tail swings over the sidewalk. Making the bus 30 ft long takes that warning out of the
// verdict and the report, which moves all that's below them.
fn show_swinging_bus(tab: BrowserTab) {
  var layout = lots.two_exit_lot([lots.bus_by_middle("1", 219.3, 55.83, 280.0)])
  layout.buses[0].waypoints = [layout.exits[1]]
  layout.entrances = [layout.exits[0]]
  save_elsewhere(tab, layout)
  tab.reload()
  tap_at(tab, 219.0, 55.0)
}

fn outcome(tab: BrowserTab) -> (Plan, Text, Bool) {
  (saved(tab), tab.screen(), tab.count(css("[aria-label=Width]:focus")) == 1)
}

test "a control that ends an entry does what it would after Enter, by mouse or by finger" {
  set_time_limit(300s)
  tab = open_on_tablet(queue())
  in_panel: List<Text> = ["Arrival", "Order", "Who blocks whom", "Zoom to this bus", "Remove bus"]
  in_form: List<Text> = [
    "Width",
    css("label", showing: "Width"),
    "Leaves first",
    "Drive it",
    "Find a path",
  ]
  elsewhere: List<Text> = ["Plan settings", "New", "Printout", "Path", "Run the dismissal"]
  for control in each(in_panel, in_form, elsewhere) {
    show_swinging_bus(tab)
    top = tab.bounding_box("Order").y
    enter(tab, "Length", "30")
    expect tab.bounding_box("Order").y < top
    tab.click(control)
    after_enter = outcome(tab)
    for is_finger in [false, true] {
      show_swinging_bus(tab)
      tab.type("Length", "30")
      if is_finger { tab.tap(control) } else { tab.click(control) }
      expect outcome(tab) == after_enter
    }
  }
}

test "so does one that the entry's notice comes to cover" {
  tab = open_on_tablet(queue())
  tab.resize(1180, 700)
  tap_at(tab, 180.0, 35.0)
  tab.type("Length", "99")
  if each(false, true) { tab.tap("Leaves first") } else { tab.click("Leaves first") }
  (notice, box) = (tab.bounding_box(css("[data-kind=error]")), tab.bounding_box("Leaves first"))
  expect notice.y < box.y < notice.y + notice.height
  expect saved(tab) == lots.ticking(queue(), "9")
}
