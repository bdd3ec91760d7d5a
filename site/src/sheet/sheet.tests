import test_tabs { css }
import ../helpers { drag, open_plan, save_elsewhere }
import ../rules/geometry { Point }
import ../rules/ground { rectangle }
import ../rules/lots { crossed_ways, lot_with_entrance, nose_to_tail, queue, standoff }
import ../rules/plan { Plan }

with test_tabs

test "the printout has the order, and each bay's corners from the mark" {
  tab = open_plan(queue())
  drag(tab, [(0.0, 0.0), (90.5, 35.0)])
  tab.click("Printout")
  expect tab.texts(css(".turns tbody tr")) == [
    "1 9 B Free to leave",
    "2 5 D Free to leave",
    "3 8 C Waits for 9",
    "4 7 A Waits for 9 and 8",
  ]
  expect tab.texts(css(".markings tbody tr")) == [
    "A 7 40 ft × 8 ft 9 ft 6 in E, 4 ft S 30 ft 6 in W, 4 ft S",
    "B 9 40 ft × 8 ft 109 ft 6 in E, 4 ft S 69 ft 6 in E, 4 ft S",
    "C 8 40 ft × 8 ft 59 ft 6 in E, 4 ft S 19 ft 6 in E, 4 ft S",
    "D 5 40 ft × 8 ft 9 ft 6 in E, 6 ft N 30 ft 6 in W, 6 ft N",
  ]
  expect tab.texts(css(".bay:has([d='M200 31L200 39L160 39L160 31Z'])")) == ["B"]
  tab.set_printing(true)
  expect tab.is_visible("Bay markings") and not tab.is_visible(css("#map"))
}

test "the order gives each bus's own bay, and without an order the buses are listed by bay" {
  var layout = queue()
  layout.buses[0].bay = "K"
  tab = open_plan(layout)
  tab.click("Printout")
  expect tab.texts(css(".turns tbody td:nth-child(3)")) == ["B", "D", "C", "K"]
  tab.click("Close")
  save_elsewhere(tab, Plan { ..layout, exits: [] })
  expect tab.texts(css(".bus-list small")) == ["Bay B", "Bay C", "Bay D", "Bay K"]
  tab.click(css(".bus-row", showing: "Bus 7"))
  tab.click("Details")
  expect tab.texts(css(".details h3")) == ["Bus 7 Bay K"]
}

test "a gridlock's printout names the circle and has no order" {
  tab = open_plan(standoff())
  tab.click("Printout")
  expect tab.texts(css(".turns :is(p, tr)")) == [
    "There's no order, because these buses block one another.",
    "1 waits for 2, which waits for 1.",
  ]
}

test "the browser's own Print gives the printout, with its warnings" {
  var layout = queue()
  layout.shapes = [rectangle(:driveway, Point(0.0, 24.0), Point(300.0, 36.0))]
  tab = open_plan(layout)
  tab.set_printing(true)
  expect tab.texts(css(".turns tbody tr"))[0]
    == "1 9 B Free to leave A rear wheel leaves the driveway. A front wheel leaves the driveway"
}

test "the printout promises the clearance that was entered, and no more" {
  tab = open_plan(Plan { ..queue(), clearance: 0.75 })
  tab.click("Printout")
  expect tab.texts(css(".turns p"))
    == ["Send the buses one at a time. Each passes at least 0.75 ft from those still parked."]
}

test "the printout doesn't promise the clearance to buses that are parked nose to tail" {
  tab = open_plan(nose_to_tail(0.5))
  tab.click("Printout")
  expect tab.texts(css(".turns p")) == [
    "Send the buses one at a time. Each passes at least 1 ft from those still parked. If one is parked closer than that behind it, it gets no closer.",
  ]
}

test "the printout has both orders whichever is showing, and just one without an entrance" {
  layout = lot_with_entrance([(100.0, 30.0), (150.0, 30.0), (200.0, 30.0)])
  tab = open_plan(layout)
  tab.click(each("Arrival", "Departure"))
  tab.click("Printout")
  leaving: List<Text> = ["1 3 C Free to leave", "2 2 B Waits for 3", "3 1 A Waits for 3 and 2"]
  expect tab.texts(css(".turns tbody tr")) == leaving
  expect tab.texts(css(".arrivals :is(p, tbody tr)")) == [
    "Let the buses in one at a time. Each passes at least 1 ft from those already parked.",
    "1 3 C Any time",
    "2 2 B Waits for 3",
    "3 1 A Waits for 3 and 2",
  ]
  expect tab.count(css(".drawing :is(.way-in, .entrance)")) == 4

  save_elsewhere(tab, Plan { ..layout, entrances: [] })
  expect tab.texts(css(".printout :is(hgroup p, h3)"))
    == ["Bus bays and departure order", "Departure order", "Bay markings"]
  expect tab.texts(css(".turns tbody tr")) == leaving
    and tab.count(css(".drawing :is(.way-in, .entrance)")) == 0
}

test "an arrival's row has the warnings of its way in, and nose to tail is owned up to" {
  var layout = lot_with_entrance([(100.0, 30.0), (140.5, 30.0)])
  layout.shapes.push(rectangle(:lawn, Point(50.0, 33.0), Point(60.0, 60.0)))
  tab = open_plan(layout)
  tab.click("Printout")
  expect tab.texts(css(".arrivals :is(p, tbody tr)"))[..2] == [
    "Let the buses in one at a time. Each passes at least 1 ft from those already parked. If it pulls up closer than that behind one, it's never nearer than where it stops.",
    "1 2 B Any time A rear wheel leaves the driveway. A front wheel leaves the driveway",
  ]
  expect tab.texts(css(".turns tbody tr"))[0] == "1 2 B Free to leave"
}

test "the printout says why there's no arrival order" {
  tab = open_plan(crossed_ways())
  tab.click("Printout")
  expect tab.texts(css(".arrivals :is(p, tr)")) == [
    "There's no order, because these buses block one another.",
    "1 waits for 2, which waits for 1.",
  ]
  save_elsewhere(tab, Plan { ..crossed_ways(), entrances: [Point(20.0, 30.0)] })
  expect tab.texts(css(".arrivals :is(p, tr)"))
    == ["There's no order, because there's no accepted way in for bus 2."]
  expect tab.texts(css(".turns tbody tr")) == ["1 1 A Free to leave", "2 2 B Free to leave"]
}
