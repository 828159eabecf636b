import json
import test_tabs { TestFile, css, open_blank_tab }
import ./doodles { box, island, name, stroke }
import ./mapmaker {
  begin_drawing, board, color_at, draw, give_name, has_dialog, is_asking, listed, looks_wet,
  new_map, open_bytes, open_page, open_with, press_with_name, save_picture, save_sketch, saved,
  settle, spelling,
}
import ./sketch { Sketch }

with test_tabs

// If these steps or figures change, README.md has to change with them.
test "README.md's example runs as shown, from a ridge to a river, a drop and a picture" {
  set_time_limit(180s)
  tab = open_page()
  expect tab.texts(css("tbody tr", showing: "Isund")) == ["Isund 139 2,270"]

  while not tab.is_visible(css(".nib")) { tab.press("tab") }
  tab.press("space")
  for _ in 0..10 { tab.press("down") }
  tab.press("space")
  settle(tab)
  expect tab.texts(css("tbody tr", showing: "Isund")) == ["Isund 173 5,932"]

  for key in ["d", "left", "space"] { tab.press(key) }
  expect tab.texts(css("#story p")) == [
    "It lands at 472 m, on a spot that drains 6 km².",
    "It follows the Isund.",
    "It reaches the sea after 83 km.",
  ]

  expect save_picture(tab).name == "The Isle of Uliel.png"
}

test "a first visit shows the example, and so does a save that can't be read" {
  tab = open_blank_tab()
  tab.store(:local, "sketch", each(none, some(`{"strokes":[{"pen":"ridge","dots":[]}]}`)))
  tab.visit("/")
  settle(tab)
  expect looks_wet(tab, 40.0, 320.0) and not looks_wet(tab, 370.0, 190.0)
  expect tab.is_disabled("Undo") and tab.is_disabled("Redo")
}

// Opens a map over this one, draws on its land and at sea, and saves it. Returns all that the page
// said and gave.
fn session(first: Sketch, is_patient: Bool) -> (Text, List<TestFile>) {
  tab = open_blank_tab(browser: if is_patient { "patient" } else { "hasty" })
  tab.store(:local, "sketch", json.encode(first))
  tab.visit("/")
  settle(tab)
  new_map(tab, "The example")
  tab.click("Replace it")
  for (tool, x, y) in [("r", 400.0, 300.0), ("v", 60.0, 320.0), ("d", 500.0, 300.0)] {
    if is_patient { settle(tab) }
    tab.press(tool)
    begin_drawing(tab, [(x, y)])
    tab.pointer_up()
  }

  expect tab.attribute(board(), "aria-busy") == "{not is_patient}"
  save_sketch(tab)
  settle(tab)
  (tab.screen(), tab.downloads())
}

test "nothing depends on waiting for the map to catch up" {
  set_time_limit(180s)
  first = Sketch { strokes: each([], [box(:coast, 0, 0, 960, 640)]) }
  expect session(first, false) == session(first, true)
}

test "on a phone the page fits, a finger draws, and a second finger doesn't" {
  tab = open_with(island([]))
  tab.resize(360, 740)
  expect not tab.overflows_horizontally(css("html"))
  tab.finger_down(board(), 168.0, 112.0)
  tab.finger_down(board(), 100.0, 60.0, finger: 2)
  tab.finger_up(finger: 2)
  tab.finger_up()
  expect saved(tab) == island([stroke(:ridge, [(480, 320)])])
}

test "nothing that's pressed at random breaks the page" {
  set_time_limit(120s)
  open_with(island([])).run_random_steps(30)
}

test "a river runs straight through a drawn lake, in its highlight, the table, the list and a story" {
  set_time_limit(180s)
  tab = open_page()
  tab.set_reduced_motion(true)

  // The lake's name would be printed over the highlight.
  tab.click("None")
  tab.click("Water")
  draw(tab, [(310.0, 270.0), (390.0, 270.0), (390.0, 320.0), (310.0, 320.0)])
  expect tab.texts(css("tbody tr"))[1] == "Isund 133 2,304"
  press_with_name(tab, 366.0, 250.0)
  expect tab.value(spelling()) == "Isund"
  for (x, y) in [(368.0, 268.0), (371.5, 281.0), (375.0, 294.0), (378.5, 307.0), (382.0, 320.0)] {
    expect color_at(tab, x, y, canvas: "#overlay").r == 0xd6
  }

  tab.type(spelling(), "Harn")
  tab.press("enter")
  give_name(tab, "Lake", "Lake Elian", 340.0, 295.0)
  expect listed(tab)
    == ["Harn River, 133 km, drains 2,304 km²", "Lake Elian Lake, 514 km², at 208 m"]
  tab.click("Rain")
  draw(tab, [(334.0, 190.0)])
  expect tab.texts(css("#story p"))[1..] == [
    "It follows the Harn.",
    "It crosses Lake Elian, which spills at 208 m.",
    "It reaches the sea after 133 km.",
  ]
}

test "a town that's marked by the keys is shared between tabs, moved, saved and opened again" {
  set_time_limit(240s)
  (tab, other) = (open_page(), open_page())
  tab.press_in(board(), "n")
  for (key, times) in [
    ("right", 7), ("shift+left", 4), ("down", 7), ("shift+down", 6), ("space", 1),
  ] {
    for _ in 0..times { tab.press(key) }
  }

  for key in ["shift+tab", "shift+tab", "enter", "F", "o", "r", "d", "enter"] { tab.press(key) }
  expect tab.attribute("Name", "aria-pressed") == "true"
  draw(other, [(120.0, 122.0), (150.0, 108.0)])
  settle(tab)
  expect listed(tab) == ["Ford Town, 126 m"] and listed(other) == listed(tab)
  expect saved(tab).strokes.size == 14
    and tab.texts(css(".figures dd")) == other.texts(css(".figures dd"))
  new_map(tab, "A blank island")
  expect is_asking(tab)
  tab.click("Cancel")
  draw(tab, [(560.0, 410.0), (400.0, 600.0)])
  expect saved(tab).names == [name(:town, "Ford", 560, 410)]
  draw(tab, [(560.0, 410.0), (625.0, 440.0)])
  save_sketch(tab)
  new_map(tab, "A blank island")
  expect not has_dialog(tab) and listed(tab) == []
  open_bytes(tab, "isle.json", tab.downloads()[0].body)
  settle(tab)
  expect saved(tab).names == [name(:town, "Ford", 625, 440)] and listed(tab) == ["Ford Town, 126 m"]
}
