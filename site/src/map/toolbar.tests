import test_tabs { BrowserTab, css }
import ../helpers { open_on_tablet }
import ../rules/lots { queue }

with test_tabs

// All of each button is over the map, and all of its icon and its name are inside it.
fn shows_every_tool(tab: BrowserTab) -> Bool {
  (map, buttons) = (tab.bounding_box(css("#map")), tab.bounding_boxes(css(".tools button")))
  buttons.size == 9
    and buttons.all(it => map.x <= it.x and it.x + it.width <= map.x + map.width)
    and not tab.overflows_horizontally(css("html, .tools, .tools button"))
}

test "a tablet or a phone shows all nine tools, and a tap chooses Path" {
  set_time_limit(120s)
  tab = open_on_tablet(queue())
  for (width, height) in [(1180, 820), (834, 1194), (1194, 834), (844, 390), (375, 740)] {
    tab.resize(width, height)
    expect shows_every_tool(tab)
    tab.tap("Path")
    expect tab.texts(css(".tools [aria-pressed=true]")) == ["Path"]
    tab.tap("Select")
  }
}

test "all nine tools show whole at any width from 375 up, with a mouse or with touch" {
  set_time_limit(300s)
  tab = if each(false, true) { open_on_tablet(queue()) } else { helpers.open_plan(queue()) }
  var cut_off = List<Int>()
  for width in 375..1400 by 10 {
    tab.resize(width, 800)
    if not shows_every_tool(tab) { cut_off.push(width) }
  }

  expect cut_off == []
}
