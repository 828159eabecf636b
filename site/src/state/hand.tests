import test_tabs { css }
import ../doodles { island, stroke, wide_island }
import ../mapmaker {
  begin_drawing, board, color_at, draw, figure, looks_wet, open_page, open_with, saved, settle,
}

with test_tabs

test "a right click on the map draws nothing" {
  tab = open_with(wide_island([]))
  tab.right_click(board())
  settle(tab)
  expect saved(tab) == wide_island([]) and tab.texts(css("#highest")) == ["283 m"]
}

test "a tap that slips a little is still a tap, and one that slips further is a short stroke" {
  set_time_limit(120s)
  (end, highest) = each((480.0, "871 m"), (483.0, "871 m"), (485.0, "471 m"))
  tab = open_with(wide_island([]))
  draw(tab, [(480.0, 320.0), (end, 320.0)])
  expect tab.texts(css("#highest")) == [highest]
}

test "going over a ridge again raises the highest point" {
  set_time_limit(120s)
  tab = open_with(island([]))
  for _ in 0..3 {
    before = figure(tab, "#highest")
    draw(tab, [(300.0, 320.0), (660.0, 320.0)])
    expect before + 500 < figure(tab, "#highest") < before + 1600
  }
}

test "a ridge rises over old valleys, and Erase, Undo and a reload agree on how far" {
  set_time_limit(120s)
  tab = open_with(wide_island(List.filled(3, stroke(:valley, [(380, 320), (580, 320)]))))
  var heights = List<Int>()
  for _ in 0..2 {
    draw(tab, [(380.0, 320.0), (580.0, 320.0)])
    heights.push(figure(tab, "#highest"))
  }

  expect 1000 < heights[0] < 2000 < heights[1]
  tab.click("Erase")
  draw(tab, [(480.0, 320.0)])
  expect figure(tab, "#highest") == heights[0]
  tab.click("Undo")
  tab.reload()
  settle(tab)
  expect figure(tab, "#highest") == heights[1]
}

test "a coast makes land and water cuts a bay, which can be undone, redone and reloaded" {
  set_time_limit(120s)
  tab = open_with(Sketch { strokes: [] })
  tab.click("Coast")
  draw(tab, [(200.0, 120.0), (760.0, 120.0), (760.0, 520.0), (200.0, 520.0)])
  expect not looks_wet(tab, 300.0, 300.0)
  tab.click("Water")
  draw(tab, [(100.0, 250.0), (400.0, 250.0), (400.0, 350.0), (100.0, 350.0)])
  expect looks_wet(tab, 300.0, 300.0)
  tab.click("Undo")
  settle(tab)
  expect not looks_wet(tab, 300.0, 300.0)
  tab.click("Redo")
  tab.reload()
  settle(tab)
  expect looks_wet(tab, 300.0, 300.0) and not looks_wet(tab, 300.0, 190.0)
}

test "a ring of ridges fills before the pen is lifted, and valleys drain it" {
  set_time_limit(120s)
  tab = open_with(island([]))
  expect not looks_wet(tab, 310.0, 298.0)
  begin_drawing(tab, [
    (240.0, 240.0), (400.0, 240.0), (400.0, 400.0), (240.0, 400.0), (240.0, 240.0),
  ])
  settle(tab)
  expect looks_wet(tab, 310.0, 298.0)
  tab.pointer_up()
  tab.click("Valley")
  for _ in 0..2 { draw(tab, [(310.0, 340.0), (180.0, 340.0)]) }
  expect not looks_wet(tab, 310.0, 298.0)
}

test "a stroke that's interrupted leaves no mark" {
  tab = open_with(island([]))
  before = color_at(tab, 400.0, 300.0)
  begin_drawing(tab, [(300.0, 300.0), (500.0, 300.0)])
  expect color_at(tab, 400.0, 300.0, canvas: "#overlay").a > 0
  tab.press("escape")
  tab.pointer_up()
  tab.finger_down(board(), 300.0, 300.0)
  tab.finger_move(board(), 500.0, 300.0)
  tab.cancel_touch()
  settle(tab)
  expect saved(tab) == island([]) and color_at(tab, 400.0, 300.0) == before
  expect color_at(tab, 400.0, 300.0, canvas: "#overlay").a == 0
}

test "a stroke may run off the sheet" {
  tab = open_with(island([]))
  draw(tab, [(300.0, 300.0), (-60.0, 300.0)])
  expect saved(tab).strokes[1].dots[1].x == 0
}

test "the eraser shows every stroke, and takes just the nearest" {
  (upper, lower) = (stroke(:ridge, [(300, 300), (600, 300)]), stroke(:ridge, [(450, 320)]))
  tab = open_with(island([upper, lower]))
  tab.click("Erase")
  expect color_at(tab, 450.0, 320.0, canvas: "#overlay").a > 0
  draw(tab, [(450.0, 420.0)])
  expect tab.is_disabled("Undo")
  begin_drawing(tab, [(450.0, 306.0)])
  tab.press("escape")
  tab.pointer_up()
  expect tab.is_disabled("Undo")
  draw(tab, [(450.0, 306.0)])
  expect saved(tab) == island([lower])
}

test "a stroke that won't show is explained" {
  tab = open_with(Sketch { strokes: [] })
  draw(tab, [(400.0, 300.0), (500.0, 300.0)])
  expect tab.has_text(css(".toast"), "under the sea")
  tab.click("Coast")
  draw(tab, [(300.0, 200.0), (600.0, 200.0)])
  expect tab.has_text(css(".toast"), "lasso") and saved(tab).strokes.size == 1
}

test "a Coast in a widened lake makes no island and points to Ridge, which does" {
  set_time_limit(120s)
  tab = open_page()
  tab.click("Water")
  draw(tab, [(561.0, 204.0), (641.0, 204.0), (641.0, 274.0), (561.0, 274.0)])
  expect tab.texts(css("#lakes")) == ["1,788 km²"] and tab.texts(css(".toast")) == []
  tab.click("Coast")
  draw(tab, [(586.0, 224.0), (616.0, 224.0), (616.0, 254.0), (586.0, 254.0)])
  expect tab.texts(css("#lakes")) == ["1,788 km²"] and saved(tab).strokes.size == 15
  expect tab.has_text(css(".toast"), "made no new land")
    and tab.has_text(css(".toast"), "Ridge raises an island")
  tab.click("Ridge")
  draw(tab, [(601.0, 239.0)])
  expect tab.texts(css("#lakes")) == ["1,656 km²"] and tab.count(css(".toast")) == 1
}

test "Water inside a lake that ridges hold is kept, and explained" {
  set_time_limit(120s)
  tab = open_page()
  tab.click("Water")
  draw(tab, [(620.0, 235.0), (660.0, 235.0), (660.0, 270.0), (620.0, 270.0)])
  expect tab.texts(css("#lakes")) == ["1,515 km²"] and saved(tab).strokes.size == 14
  expect tab.has_text(css(".toast"), "made no new water")
}

test "a ridge on land that was just drawn isn't said to be under the sea" {
  tab = open_with(Sketch { strokes: [] })
  tab.click("Coast")
  begin_drawing(tab, [(200.0, 120.0), (760.0, 120.0), (760.0, 520.0), (200.0, 520.0)])
  tab.pointer_up()
  tab.press("r")
  draw(tab, [(400.0, 300.0)])
  expect tab.texts(css(".toast")) == []
}
