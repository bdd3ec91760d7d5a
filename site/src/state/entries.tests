// What becomes of an entry that isn't ended with Enter.
import test_tabs { BrowserTab, css }
import ../helpers { open_on_tablet, printed, saved, tap_at, verdict }
import ../rules/examples { Example }

with test_tabs

// On Maple Street, the middle of bus 85 is at (118, 18), and that of bus 96 at (222, 18).
test "a tightest turn that's left by a tap on another bus is taken, for the first" {
  set_time_limit(120s)
  maple = Example.crowded_loop.plan()
  tab = open_on_tablet(maple)
  tap_at(tab, 118.0, 18.0)
  tab.type("Tightest turn", "60")
  tap_at(tab, 222.0, 18.0)
  expect tab.value("Number") == "96" and tab.value("Tightest turn") == "36"
  expect saved(tab).buses[8].build.turn_radius == 60.0
  expect verdict(tab) == ["No order yet", "There's no accepted path for bus 85."]
  expect printed(tab, ".turns tbody tr") == []
  tab.tap("Undo")
  expect saved(tab) == maple and verdict(tab)[0] == "Every bus can get out"
  expect printed(tab, ".turns tbody tr").size == 14
}

test "so are a number and the clearance, and what isn't a number is turned down" {
  set_time_limit(120s)
  tab = open_on_tablet(Example.crowded_loop.plan())
  tap_at(tab, 118.0, 18.0)
  tab.type("Number", "86")
  tap_at(tab, 170.0, 100.0)
  expect saved(tab).buses.first_where(it => it.bay == "I")?.name == "86"

  tab.tap("Plan settings")
  tab.type("Clearance", "2")
  tap_at(tab, 118.0, 18.0)
  before = saved(tab)
  expect before.clearance == 2.0

  tab.type("Tightest turn", "60 ft")
  tap_at(tab, 222.0, 18.0)
  expect tab.value("Number") == "96" and saved(tab) == before
  expect tab.has_text(css("body"), "Bus 86 wasn't changed.")
}
