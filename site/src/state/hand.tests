import test_tabs { css }
import ../doodles { wide_island }
import ../mapmaker { board, draw, open_with, saved, settle }

with test_tabs

test "a right click on the map draws nothing" {
  tab = open_with(wide_island([]))
  tab.right_click(board())
  settle(tab)
  expect saved(tab) == wide_island([]) and tab.texts(css("#highest")) == ["283 m"]
}

test "a tap that slips a little is still a tap, and one that slips further is a short stroke" {
  set_time_limit(120s)
  (end, highest) = each((480.0, "871 m"), (483.0, "871 m"), (485.0, "471 m"))
  tab = open_with(wide_island([]))
  draw(tab, [(480.0, 320.0), (end, 320.0)])
  expect tab.texts(css("#highest")) == [highest]
}
