import test_tabs { css, open_tab }
import ../helpers { choose_photo, enter }

with test_tabs

test "a photo can't be 10 ft across, and removing it is no step of Undo" {
  across = "Distance across the photo"
  tab = open_tab("/")
  choose_photo(tab)
  enter(tab, across, "10")
  expect tab.is_visible("The photo wasn't changed. It has to be from 20 to 3,000 ft across.")
  expect tab.value(across) == "400" and tab.count(css(".photo")) == 1
  tab.click("Remove photo")
  expect tab.count(css(".photo")) == 0 and not tab.is_visible(across) and tab.is_disabled("Undo")
}
