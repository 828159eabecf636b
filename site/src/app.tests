import test_tabs { css, open_tab, wait }

test "the example island is painted on the sea" with test_tabs {
  tab = open_tab("/")
  wait(1s)
  (sea, land) = (tab.color_at(css("#map"), 40.0, 400.0), tab.color_at(css("#map"), 470.0, 240.0))
  expect sea.b > sea.r and land.r > land.b
}
