import test_tabs { css, open_tab }
import ../helpers { click_at, printed }

with test_tabs

test "the measuring mark can't be deleted, and the corners are given from wherever it's nudged" {
  set_time_limit(120s)
  bay_a = ".markings tbody tr:first-child td"
  tab = open_tab("/")
  tab.press("escape")
  click_at(tab, 170.0, 52.0)
  expect tab.texts(css(".details h3")) == ["Measuring mark"]
  tab.press("delete")
  expect tab.count(css("#map .mark")) == 1 and tab.is_disabled("Undo")
  expect printed(tab, bay_a)
    == ["A", "21", "40 ft × 8 ft", "169 ft W, 100 ft S", "169 ft W, 60 ft S"]
  click_at(tab, 170.0, 52.0)
  tab.press("shift+right")
  expect printed(tab, bay_a)[3..] == ["174 ft W, 100 ft S", "174 ft W, 60 ft S"]
}
