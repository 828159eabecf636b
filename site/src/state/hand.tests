import test_tabs { css }
import ../doodles { island, stroke, wide_island }
import ../mapmaker { board, draw, figure, open_with, saved, settle }

with test_tabs

test "a right click on the map draws nothing" {
  tab = open_with(wide_island([]))
  tab.right_click(board())
  settle(tab)
  expect saved(tab) == wide_island([]) and tab.texts(css("#highest")) == ["283 m"]
}

test "a tap that slips a little is still a tap, and one that slips further is a short stroke" {
  set_time_limit(120s)
  (end, highest) = each((480.0, "871 m"), (483.0, "871 m"), (485.0, "471 m"))
  tab = open_with(wide_island([]))
  draw(tab, [(480.0, 320.0), (end, 320.0)])
  expect tab.texts(css("#highest")) == [highest]
}

test "going over a ridge again raises the highest point" {
  set_time_limit(120s)
  tab = open_with(island([]))
  for _ in 0..3 {
    before = figure(tab, "#highest")
    draw(tab, [(300.0, 320.0), (660.0, 320.0)])
    expect before + 500 < figure(tab, "#highest") < before + 1600
  }
}

test "a ridge rises over old valleys, and Erase, Undo and a reload agree on how far" {
  set_time_limit(120s)
  tab = open_with(wide_island(List.filled(3, stroke(:valley, [(380, 320), (580, 320)]))))
  var heights = List<Int>()
  for _ in 0..2 {
    draw(tab, [(380.0, 320.0), (580.0, 320.0)])
    heights.push(figure(tab, "#highest"))
  }

  expect 1000 < heights[0] < 2000 < heights[1]
  tab.click("Erase")
  draw(tab, [(480.0, 320.0)])
  expect figure(tab, "#highest") == heights[0]
  tab.click("Undo")
  tab.reload()
  settle(tab)
  expect figure(tab, "#highest") == heights[1]
}
