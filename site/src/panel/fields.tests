// How a number is read. What becomes of an entry is in state/entries.tests.
import test_tabs
import ../helpers { click_at, enter, saved }
import ../rules/lots { queue }

with test_tabs

test "a number may have the digits and the decimal mark of the reader's language" {
  (language, typed, length) = each(
    ("en", " 35.5 ", 35.5),
    ("en", "35,5", 40.0),
    ("de", "35,5", 35.5),
    ("de", "35.5", 35.5),
    ("ar", "35.5", 35.5),
    ("ar", "٣٥", 35.0),
  )
  tab = test_tabs.open_blank_tab()
  tab.set_language(language)
  helpers.save_elsewhere(tab, queue())
  tab.visit("/")
  click_at(tab, 180.0, 35.0)
  enter(tab, "Length", typed)
  expect saved(tab).buses[1].build.length == length
}
