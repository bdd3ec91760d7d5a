import test_tabs { css, open_tab }

with test_tabs

test "the first visit shows fourteen buses, of which four can leave at once" {
  tab = open_tab("/")
  expect tab.count(css("#map .bus")) == 14
  expect tab.texts(css("#map .turn[data-standing=free]")) == ["1", "2", "3", "4"]
}
