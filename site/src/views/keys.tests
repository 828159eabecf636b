import test_tabs { css }
import ../doodles { island, stroke }
import ../map/atlas { Atlas }
import ../mapmaker { begin_drawing, board, draw, open_with, point_at, saved, scale }
import ../rulers { cell, journey_on }

with test_tabs

test "a valley can be drawn, undone and redone with just the keys" {
  tab = open_with(island([]))
  tab.focus(board())
  for key in ["v", "space", "right", "down", "space"] { tab.press(key) }
  drawn = island([stroke(:valley, [(480, 320), (492, 320), (492, 332)])])
  expect saved(tab) == drawn
  tab.press("ctrl+z")
  expect saved(tab) == island([])
  tab.press("ctrl+shift+z")
  expect saved(tab) == drawn
}

test "Undo, another tool or leaving the map drops just the stroke that's under way" {
  set_time_limit(120s)
  tab = open_with(island([]))
  draw(tab, [(300.0, 300.0)])
  for key in ["ctrl+z", "e", "tab"] {
    tab.press("r")
    begin_drawing(tab, [(300.0, 300.0)])
    tab.press(key)
    tab.pointer_up()
    expect saved(tab).strokes.size == 2
  }
}

test "the letters of a title don't pick tools" {
  tab = open_with(island([]))
  tab.type("Title", "cove")
  expect tab.attribute("Ridge", "aria-pressed") == "true"
}

test "Space begins a new stroke after one was undone halfway" {
  tab = open_with(island([]))
  tab.focus(board())
  for key in ["space", "right", "ctrl+z", "space", "down", "space"] { tab.press(key) }
  expect saved(tab) == island([stroke(:ridge, [(492, 320), (492, 332)])])
}

test "a nudge of the mouse doesn't join a stroke that the keys are drawing" {
  tab = open_with(island([]))
  tab.focus(board())
  tab.press("space")
  point_at(tab, 700.0, 200.0)
  for key in ["right", "space"] { tab.press(key) }
  expect saved(tab) == island([stroke(:ridge, [(480, 320), (492, 320)])])
}

test "however a stroke is dropped, the pen is up for the next" {
  set_time_limit(120s)
  tab = open_with(island([]))
  for done, dropping in ["escape", "r", "tab", "ctrl+z", "ctrl+shift+z"] {
    tab.focus(board())
    for key in ["space", dropping] { tab.press(key) }
    tab.focus(board())
    for key in ["space", "right", "space", "left"] { tab.press(key) }
    expect saved(tab) == island(List.filled(done + 1, stroke(:ridge, [(480, 320), (492, 320)])))
  }
}

type Device = keys | mouse | finger

test "only what began a stroke can move it or finish it" {
  set_time_limit(120s)
  holder = each(Device.all)
  tab = open_with(island([]))
  unit = scale(tab)
  tab.focus(board())
  match holder {
    :keys => tab.press("space")
    :mouse => begin_drawing(tab, [(480.0, 320.0)])
    :finger => tab.finger_down(board(), 480.0 * unit, 320.0 * unit)
  }

  if holder != :keys {
    for key in ["up", "space", "left"] { tab.press(key) }
  }

  if holder != :mouse {
    point_at(tab, 700.0, 200.0)
    tab.hover("Basins")
  }

  // A finger slides in small moves, so it goes only as far as the next dot.
  end: u16 = if holder == :finger { 484 } else { 492 }
  match holder {
    :keys => for key in ["right", "space"] { tab.press(key) }
    :mouse => {
      point_at(tab, F64(end), 320.0)
      tab.pointer_up()
    }
    :finger => {
      tab.finger_move(board(), F64(end) * unit, 320.0 * unit)
      tab.finger_up()
    }
  }

  expect saved(tab) == island([stroke(:ridge, [(480, 320), (end, 320)])])
}

test "a pointer can take the pen from the keys, so a stray Space doesn't lock it out" {
  tab = open_with(island([]))
  tab.focus(board())
  tab.press("space")
  draw(tab, [(300.0, 300.0)])
  expect saved(tab) == island([stroke(:ridge, [(300, 300)])])
}

test "with Shift, the keys can drop rain on the cell beside the pen" {
  journey = journey_on(Atlas.of(island([])), cell(483.0, 320.0)) else panic("it's on the island")
  tab = open_with(island([]))
  tab.focus(board())
  for key in ["d", "shift+right", "shift+right", "shift+right", "space"] { tab.press(key) }
  expect tab.texts(css("#story p")) == journey.story()
}

test "tabbing to the map shows the pen, and the keys that work it" {
  tab = open_with(island([]))
  expect not tab.is_visible(css(".key-hint"))
  tab.focus("Rain")
  tab.press("tab")
  expect tab.is_focused(board())
  expect tab.is_visible(css(".nib")) and tab.is_visible(css(".key-hint"))
}

// A sketch's points are whole units, so steps of one unit each way reach all that a pointer can.
test "each arrow moves the pen by one unit with Shift, and none takes it off the sheet" {
  set_time_limit(120s)
  tab = open_with(island([]))
  tab.focus("Rain")
  tab.press("tab")
  for (key, times, x, y) in [
    ("shift+right", 1, 481, 320),
    ("shift+down", 1, 481, 321),
    ("shift+left", 1, 480, 321),
    ("shift+up", 1, 480, 320),
    ("up", 28, 480, 0),
    ("right", 42, 960, 0),
  ] {
    for _ in 0..times { tab.press(key) }
    (nib, map) = (tab.bounding_box(css(".nib")), tab.bounding_box(board()))
    expect ((nib.x + nib.width / 2.0 - map.x) / scale(tab)).round() == F64(x)
    expect ((nib.y + nib.height / 2.0 - map.y) / scale(tab)).round() == F64(y)
  }
}
