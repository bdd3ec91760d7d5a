import test_tabs { BrowserTab, css, open_tab }
import ../helpers { click_at, enter, open_plan, printed, saved, verdict }
import ../rules/geometry { Point }
import ../rules/plan { Bus }
import ../rules/lots { bus_by_middle, bus_by_rear_axle, coming_from, queue, standoff, two_exit_lot }

with test_tabs

test "an example replaces the person's own plan only if they agree, and can be undone" {
  tab = open_plan(queue())
  for answer in ["Cancel", "Replace"] {
    expect saved(tab) == queue()
    tab.click("New")
    tab.click("Gridlock in a small yard")
    tab.click(answer)
  }

  expect verdict(tab)[1]
    == "11 waits for 22, which waits for 33, which waits for 44, which waits for 11."
  tab.click("New")
  tab.click("An empty field")
  expect verdict(tab)[0] == "No buses yet"
  for _ in 0..2 { tab.click("Undo") }
  expect saved(tab) == queue()
}

test "a saved file opens as the same plan" {
  tab = open_plan(queue())
  tab.click("Save")
  file = tab.downloads()[0]
  expect file.name == "Test lot.json"
  tab.store(:local, "plan", json.encode(standoff()))
  tab.add_file(file.name, "application/json", file.body)
  tab.type(css("header input[type=file]"), file.name)
  tab.click("Replace")
  expect saved(tab) == queue()
}

test "a plan whose school is blank is saved as Bus loop" {
  tab = open_tab("/")
  tab.click("Plan settings")
  enter(tab, "School", "  ")
  tab.click("Save")
  expect tab.downloads().map(it => it.name) == ["Bus loop.json"]
}

test "a damaged file is turned down, and the plan is kept" {
  good = json.encode(queue())
  tab = open_plan(standoff())
  bad = each(
    "hello",
    good.replace(`"wheelbase":23`, `"wheelbase":230`),
    good.replace(`"name":"9"`, `"name":"8"`),
  )
  tab.add_file("bad.json", "application/json", bad.bytes)
  tab.type(css("header input[type=file]"), "bad.json")
  expect tab.is_visible("That file isn't a plan that this page can open.")
  expect saved(tab) == standoff()
}

test "a file's paths are measured from their bays, even if each has just one point" {
  // Each of these drives some 2,900 ft, so 70 of them go over the limit.
  long = two_exit_lot(List.filled_by(70, i => bus_by_middle("{i}", -1450.0, F64(i) * 10.0, 1450.0)))
  tab = open_plan(standoff())
  tab.add_file("long.json", "application/json", json.encode(long).bytes)
  tab.type(css("header input[type=file]"), "long.json")
  expect tab.is_visible("That file isn't a plan that this page can open.")
}

test "ways in count toward a file's limit on path" {
  // Each of these drives some 1,450 ft out and as far in.
  leaving = List.filled_by(70, i => bus_by_middle("{i}", 0.0, F64(i) * 10.0, 1450.0))
  arriving = leaving.map(it => coming_from(-1450.0, it))
  expect is_usable(two_exit_lot(leaving))
    and is_usable(two_exit_lot(arriving[..68]))
    and not is_usable(two_exit_lot(arriving))
}

test "a key that's held down doesn't push a replaced plan out of Undo's reach" {
  set_time_limit(120s)
  tab = open_plan(queue())
  tab.add_file(
    "one.json",
    "application/json",
    json.encode(two_exit_lot([bus_by_middle("1", 80.0, 30.0, 110.0)])).bytes,
  )
  tab.type(css("header input[type=file]"), "one.json")
  tab.click("Replace")
  tab.click(css(".bus-row"))
  tab.key_down("]")
  for _ in 0..200 { tab.key_repeat("]") }
  tab.key_up("]")
  while tab.is_enabled("Undo") { tab.click("Undo") }
  expect saved(tab) == queue()
}

test "she's told when the plan that the browser kept can't be read" {
  notice = css("[data-kind=error]")
  tab = open_plan(queue())
  expect tab.count(notice) == 0
  damaged = json.encode(queue()).replace(`"wheelbase":23`, `"wheelbase":230`)
  tab.store(:local, "plan", damaged)
  tab.reload()
  expect tab.has_text(notice, "The plan that was kept in this browser couldn't be read")
  expect tab.stored(:local, "plan") == damaged
}

test "a file can't have more buses than the printout lists" {
  expect not is_usable(
    two_exit_lot(List.filled_by(1001, i => bus_by_middle("{i}", 80.0, 30.0, 120.0)))
  )
}

test "a file with as many buses as the printout lists can be opened" {
  expect is_usable(two_exit_lot(List.filled_by(1000, i => bus_by_middle("{i}", 80.0, 30.0, 120.0))))
}

// The printout's drawing, its markings and the list all have just these bays, in this order.
fn expect_bays(tab: BrowserTab, letters: Str, buses: Str) {
  expect tab.texts(css("#map .empty-bay")).sorted().join("") == letters
  listed = tab.texts(css(".bus-row .about > :first-child"))
  for i, name in buses.words().list() { expect listed.has("Bus {name} Bay {Char(letters[i])}") }
  tab.click("Printout")
  expect tab.texts(css(".drawing .bay")).sorted().join("") == letters
  expect tab.texts(css(".markings tbody td:nth-child(1)")).join("") == letters
  expect tab.texts(css(".markings tbody td:nth-child(2)")).join(" ") == buses
  tab.click("Close")
}

test "the other bays keep their letters when one is removed, and a new bay fills the gap" {
  set_time_limit(120s)
  tab = open_plan(Example.crowded_loop.plan())
  tab.click(css(".bus-row", showing: "Bus 34"))
  tab.press("delete")
  rest = "47 52 18 63 70 29 85 41 96 38 57 74"
  expect_bays(tab, "ACDEFGHIJKLMN", "21 {rest}")

  tab.click("Save")
  tab.click("Undo")
  expect_bays(tab, "ABCDEFGHIJKLMN", "21 34 {rest}")
  tab.add_file("maple.json", "application/json", tab.downloads()[0].body)
  tab.type(css("header input[type=file]"), "maple.json")
  tab.reload()
  expect_bays(tab, "ACDEFGHIJKLMN", "21 {rest}")

  tab.click("Bus")
  for x in [100.0, 200.0] { click_at(tab, x, 185.0) }
  tab.click("Order")
  expect_bays(tab, "ABCDEFGHIJKLMNO", "21 1 {rest} 2")
}

test "a file that gives two bays one letter is turned down, with the reason" {
  tab = open_plan(standoff())
  twice = json.encode(queue()).replace(`"bay":"D"`, `"bay":"B"`)
  tab.add_file("twice.json", "application/json", twice.bytes)
  tab.type(css("header input[type=file]"), "twice.json")
  expect tab.is_visible("That file can't be opened, because it gives two bays the letter B.")
  expect saved(tab) == standoff()
}

test "a bay's letter can't be missing, blank or a small one that passes for another" {
  bad = each("", `"bay":"",`, `"bay":"b",`, `"bay":"B ",`)
  expect json.try_decode<Plan>(json.encode(queue()).replace(`"bay":"D",`, bad)) is none
}

// As the page wrote it before bays had letters of their own.
fn old_file(names: [Str]) -> Text {
  build = `{"length":40,"width":8,"wheelbase":23,"nose":4,"turn_radius":36}`
  rest = `"at":{"x":50,"y":30},"heading":0.5,"waypoints":[{"x":280,"y":30}]}`
  buses = names.map(name => `{"name":"` + name + `","build":` + build + "," + rest).join(",")
  corners = [`{"x":0,"y":0}`, `{"x":340,"y":0}`, `{"x":0,"y":60}`]
    .map(at => `{"at":` + at + `,"radius":2}`)
    .join(",")
  `{"title":"Old lot","clearance":2,"mark":{"x":3,"y":4},"exits":[{"x":280,"y":30}],`
    + `"shapes":[{"surface":"driveway","corners":[`
    + corners
    + `]}],"buses":[`
    + buses
    + "]}"
}

test "a plan from before bays kept their letters opens with the letters that it had" {
  tab = open_plan(Plan.empty())
  tab.store(:local, "plan", old_file(["9", "7", "8"]))
  tab.reload()
  expect_bays(tab, "ABC", "9 7 8")
  tab.add_file("old.json", "application/json", old_file(["5", "4"]).bytes)
  tab.type(css("header input[type=file]"), "old.json")
  tab.click("Replace")
  expect_bays(tab, "AB", "5 4")
}

test "an old plan loses nothing, and its letters go on past Z" {
  names = List.filled_by(28, i => "{i}")
  opened = json.decode<Plan>(old_file(names.map(it => it[..])))
  expect opened.by_bay() == List.filled_by(28, i => Int(i))
  expect opened.buses[25..].map(it => it.bay) == ["Z", "AA", "AB"]
    and opened.unused_letter() == "AC"
  expect (opened.title, opened.clearance, opened.mark) == ("Old lot", 2.0, Point(3.0, 4.0))
  expect opened.shapes[0].corners.size == 3 and opened.exits == [Point(280.0, 30.0)]
  expect opened.buses[1] == Bus { ..bus_by_rear_axle("1", 50.0, 30.0), bay: "B", heading: 0.5 }
}

test "Maple Street has an arrival order after a reload, Save and Open, and an old file has none" {
  set_time_limit(120s)
  maple = Example.crowded_loop.plan()
  tab = open_plan(maple)
  tab.click("Save")
  tab.reload()
  arriving = "21 34 47 52 18 63 70 29 85 41 96 38 57 74"
  expect printed(tab, ".arrivals tbody td:nth-child(2)").join(" ") == arriving
  expect printed(tab, ".turns tbody td:nth-child(2)").join(" ")
    == "21 34 47 85 52 41 18 96 63 38 57 70 74 29"
  as_today = printed(tab, ".turns, .markings")

  // As the page wrote it before there were arrivals.
  bare = Plan {
    ..maple,
    entrances: [],
    buses: maple.buses.map(it => Bus { ..it, way_in: plan.WayIn {} }),
  }

  before = json.encode(bare)
    .replace(`"entrances":[],`, "")
    .replace(`,"way_in":{"waypoints":[],"ends_in_bay":false},"leaves_first":false`, "")
  expect not before.contains("entrances") and not before.contains("way_in")
  tab.add_file("old.json", "application/json", before.bytes)
  tab.type(css("header input[type=file]"), "old.json")
  expect saved(tab) == bare and printed(tab, "section") == as_today

  tab.add_file("new.json", "application/json", tab.downloads()[0].body)
  tab.type(css("header input[type=file]"), "new.json")
  tab.click("Replace")
  expect saved(tab) == maple
    and printed(tab, ".arrivals tbody td:nth-child(2)").join(" ") == arriving
}
