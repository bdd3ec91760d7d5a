// Steps that the page's tests share. Points on the map are in feet.
import json
import test_tabs { BrowserTab, css, open_blank_tab }
import ./rules/plan { Plan }

pub fn open_plan(layout: Plan) -> BrowserTab {
  tab = open_blank_tab()
  tab.store(:local, "plan", json.encode(layout))
  tab.visit("/")
  tab
}

// The page hears this as another tab's change. It's much quicker than opening the page again.
pub fn save_elsewhere(tab: BrowserTab, layout: Plan) {
  tab.store(:local, "plan", json.encode(layout))
}

pub fn verdict(tab: BrowserTab) -> List<Text> { tab.texts(css(".verdict h2, .verdict p")) }

pub fn order(tab: BrowserTab) -> List<Text> {
  tab.click("Order")
  tab.texts(css("ol.bus-list strong"))
}

pub fn printed(tab: BrowserTab, part: Str) -> List<Text> {
  tab.click("Printout")
  found = tab.texts(css(".printout :is({part})"))
  tab.click("Close")
  found
}

pub fn click_at(tab: BrowserTab, x: F64, y: F64) {
  tab.point_at(css("#map"), x, y)
  tab.pointer_down()
  tab.pointer_up()
}

pub fn saved(tab: BrowserTab) -> Plan { json.decode<Plan>(tab.stored(:local, "plan") else "") }

// Presses at the first point and moves through the rest, without letting go.
pub fn hold(tab: BrowserTab, points: [(F64, F64)]) {
  for i, (x, y) in points {
    tab.point_at(css("#map"), x, y)
    if i == 0 { tab.pointer_down() }
  }
}

pub fn drag(tab: BrowserTab, points: [(F64, F64)]) {
  hold(tab, points)
  tab.pointer_up()
}

pub fn enter(tab: BrowserTab, field: Str, text: Str) {
  tab.type(field, text)
  tab.press("enter")
}

pub fn open_on_tablet(layout: Plan) -> BrowserTab {
  tab = open_blank_tab()
  tab.add_touch_screen()
  tab.resize(1180, 820)
  tab.store(:local, "plan", json.encode(layout))
  tab.visit("/")
  tab
}

pub fn tap_at(tab: BrowserTab, x: F64, y: F64) {
  tab.finger_down(css("#map"), x, y)
  tab.finger_up()
}

pub fn choose_photo(tab: BrowserTab) {
  tab.click("Plan settings")
  picture = `<svg xmlns="http://www.w3.org/2000/svg" width="20" height="10"/>`
  tab.add_file("school.svg", "image/svg+xml", picture.bytes)
  tab.type(css("aside input[type=file]"), "school.svg")
}

pub fn show_details(tab: BrowserTab, name: Str) {
  tab.click("Order")
  tab.click(css(".bus-row", showing: "Bus {name}"))
  tab.click("Details")
}
