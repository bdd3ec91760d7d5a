import test_tabs { becomes_true, css }
import ../helpers { choose_photo, enter, open_plan }
import ../rules/lots { queue }

with test_tabs

test "the photo and the scale bar are to the map's scale" {
  tab = open_plan(queue())
  choose_photo(tab)
  enter(tab, "Distance across the photo", "130")
  tab.click("Zoom out")

  // The exits are 260 ft apart.
  exits = tab.bounding_boxes(css("#map .exit"))
  foot = (exits[1].x - exits[0].x) / 260.0
  expect tab.bounding_box(css(".photo")).width.is_near(130.0 * foot, 0.5)
  expect tab.bounding_box(css(".scale-bar", text: "50 ft")).width.is_near(50.0 * foot, 0.5)
}

test "a file that isn't a picture is turned down" {
  tab = open_plan(queue())
  tab.click("Details")
  tab.add_file("notes.png", "image/png", "hello".bytes)
  tab.type(css("aside input[type=file]"), "notes.png")
  expect becomes_true(5s, () => tab.is_visible("That file isn't a picture."))
}
