import json
import test_tabs { css }
import ../doodles { example_with, many_names, name }
import ../map/atlas { Atlas }
import ../mapmaker {
  board, color_at, draw, give_name, has_dialog, is_asking, listed, new_map, open_bytes, open_page,
  open_with, press_with_name, save_sketch, saved, settle, spelling,
}
import ../samples
import ../sketch { Sketch }

with test_tabs

const harn_and_wend: List<Text> = [
  "Harn River, 178 km, drains 11,831 km²",
  "Wend River, 142 km, drains 5,202 km², joins the Harn",
]

test "rivers and towns are listed with their figures, and a drop tells of those on its way" {
  set_time_limit(180s)
  tab = open_page()
  tab.set_reduced_motion(true)
  give_name(tab, "River", "Harn", 592.0, 434.0)
  give_name(tab, "River", "Wend", 531.0, 405.0)
  give_name(tab, "Town", "Ford", 560.0, 410.0)
  give_name(tab, "Town", "Highgate", 625.0, 440.0)
  expect listed(tab) == harn_and_wend + ["Ford Town, 126 m", "Highgate Town, 126 m"]
  tab.click("Rain")
  draw(tab, [(420.0, 260.0)])
  expect tab.texts(css("#story p"))[1..] == [
    "It follows the Wend.",
    "It crosses Lake Seliel, which spills at 174 m.",
    "It passes Ford.",
    "It follows the Harn.",
    "It reaches the sea after 136 km.",
  ]
}

test "a river runs straight through a drawn lake, in its highlight, the table, the list and a story" {
  set_time_limit(180s)
  tab = open_page()
  tab.set_reduced_motion(true)

  // The lake's name would be printed over the highlight.
  tab.click("None")
  tab.click("Water")
  draw(tab, [(310.0, 270.0), (390.0, 270.0), (390.0, 320.0), (310.0, 320.0)])
  expect tab.texts(css("tbody tr"))[1] == "Isund 133 2,304"
  press_with_name(tab, 366.0, 250.0)
  expect tab.value(spelling()) == "Isund"
  for (x, y) in [(368.0, 268.0), (371.5, 281.0), (375.0, 294.0), (378.5, 307.0), (382.0, 320.0)] {
    expect color_at(tab, x, y, canvas: "#overlay").r == 0xd6
  }

  tab.type(spelling(), "Harn")
  tab.press("enter")
  give_name(tab, "Lake", "Lake Elian", 340.0, 295.0)
  expect listed(tab)
    == ["Harn River, 133 km, drains 2,304 km²", "Lake Elian Lake, 514 km², at 208 m"]
  tab.click("Rain")
  draw(tab, [(334.0, 190.0)])
  expect tab.texts(css("#story p"))[1..] == [
    "It follows the Harn.",
    "It crosses Lake Elian, which spills at 208 m.",
    "It reaches the sea after 133 km.",
  ]
}

test "a stream that ends in a lake is listed as of the shore, but not one that runs on below it" {
  set_time_limit(180s)
  tab = open_page()
  give_name(tab, "River", "Beck", 708.0, 270.0)
  give_name(tab, "River", "Wend", 531.0, 405.0)
  expect listed(tab) == [
    "Beck River, 27 km, drains 268 km², flows into Lake Wenara",
    "Wend River, 142 km, drains 5,202 km², joins the Selund",
  ]
  give_name(tab, "Lake", "The Deep", 620.0, 255.0)
  expect listed(tab)[0] == "Beck River, 27 km, drains 268 km², flows into The Deep"
}

test "when a ridge puts two names on one river, the newer waits until the older goes" {
  set_time_limit(180s)
  tab = open_page()
  give_name(tab, "River", "Harn", 592.0, 434.0)
  give_name(tab, "River", "Wend", 531.0, 405.0)
  tab.click("Ridge")
  draw(tab, [(300.0, 400.0), (380.0, 420.0)])
  expect listed(tab)
    == ["Harn River, 198 km, drains 14,153 km²", "Wend Waiting, because that river is the Harn"]
  tab.click("Remove Harn")
  expect listed(tab) == ["Wend River, 198 km, drains 14,153 km²"]
  expect tab.texts(css("tbody tr"))[0] == "Wend 198 14,153"
  for _ in 0..2 { tab.click("Undo") }
  settle(tab)
  expect listed(tab) == harn_and_wend
}

test "names that a lake drowns outlast a reload, and come back when it's rubbed out" {
  set_time_limit(180s)
  tab = open_page()
  give_name(tab, "Lake", "The Deep", 620.0, 255.0)
  give_name(tab, "Lake", "Mirrormere", 462.0, 365.0)
  give_name(tab, "Town", "Fell", 550.0, 305.0)
  before: List<Text> = [
    "The Deep Lake, 1,220 km², at 376 m",
    "Mirrormere Lake, 284 km², at 174 m",
    "Fell Town, 464 m",
  ]
  expect listed(tab) == before
  tab.click("Water")
  draw(tab, [(450.0, 350.0), (630.0, 230.0), (650.0, 260.0), (470.0, 380.0)])
  expect listed(tab) == [
    "The Deep Lake, 1,267 km², at 175 m",
    "Mirrormere Waiting, because that lake is The Deep",
    "Fell Waiting, because the town is under water",
  ]
  tab.reload()
  tab.click("Erase")
  draw(tab, [(450.0, 350.0)])
  expect listed(tab) == before
}

test "a peak keeps its name as it rises, and the name waits while there's no peak" {
  set_time_limit(180s)
  tab = open_page()
  give_name(tab, "Peak", "Gull Rock", 130.0, 117.0)
  expect listed(tab) == ["Gull Rock Peak, 823 m"]
  tab.click("Ridge")
  draw(tab, [(120.0, 122.0), (150.0, 108.0)])
  expect listed(tab) == ["Gull Rock Peak, 1,498 m"]
  tab.click("Erase")
  for _ in 0..2 { draw(tab, [(135.0, 115.0)]) }
  expect listed(tab) == ["Gull Rock Waiting, because there’s no peak within 5 km"]
  tab.click("Undo")
  settle(tab)
  expect listed(tab) == ["Gull Rock Peak, 823 m"]
}

test "a name that has no room is flagged, and one that's waiting can be renamed" {
  set_time_limit(120s)
  names = [
    name(:region, "Ice", 894, 75), name(:lake, "Mere", 20, 20), name(:region, "Main", 400, 600),
  ]
  tab = open_with(Sketch { strokes: [], names })
  tab.click("None")
  tab.press_in("Rename Mere", "enter")
  expect tab.value(spelling()) == "Mere"
  for key in ["T", "a", "r", "n", "enter"] { tab.press(key) }
  expect tab.is_focused("Rename Tarn")
  expect listed(tab) == [
    "Ice Region No room on the map",
    "Tarn Waiting, because there’s no lake within 5 km",
    "Main Region",
  ]
  expect saved(tab).names == [names[0], name(:lake, "Tarn", 20, 20), names[2]]
}

test "double-clicking Remove takes one name, and a separate click takes the next" {
  set_time_limit(120s)
  names = [
    name(:town, "Ford", 560, 410), name(:town, "Highgate", 625, 440), name(:town, "Fell", 550, 305),
  ]
  tab = open_with(example_with(names))
  tab.double_click("Remove Ford")
  expect saved(tab).names == names[1..]
  tab.click("Remove Highgate")
  expect saved(tab).names == names[2..]
  expect tab.is_focused("Remove Fell")
}

test "a town that's marked by the keys is shared between tabs, moved, saved and opened again" {
  set_time_limit(240s)
  (tab, other) = (open_page(), open_page())
  tab.press_in(board(), "n")
  for (key, times) in [
    ("right", 7), ("shift+left", 4), ("down", 7), ("shift+down", 6), ("space", 1),
  ] {
    for _ in 0..times { tab.press(key) }
  }

  for key in ["shift+tab", "shift+tab", "enter", "F", "o", "r", "d", "enter"] { tab.press(key) }
  expect tab.attribute("Name", "aria-pressed") == "true"
  draw(other, [(120.0, 122.0), (150.0, 108.0)])
  settle(tab)
  expect listed(tab) == ["Ford Town, 126 m"] and listed(other) == listed(tab)
  expect saved(tab).strokes.size == 14
    and tab.texts(css(".figures dd")) == other.texts(css(".figures dd"))
  new_map(tab, "A blank island")
  expect is_asking(tab)
  tab.click("Cancel")
  draw(tab, [(560.0, 410.0), (400.0, 600.0)])
  expect saved(tab).names == [name(:town, "Ford", 560, 410)]
  draw(tab, [(560.0, 410.0), (625.0, 440.0)])
  save_sketch(tab)
  new_map(tab, "A blank island")
  expect not has_dialog(tab) and listed(tab) == []
  open_bytes(tab, "isle.json", tab.downloads()[0].body)
  settle(tab)
  expect saved(tab).names == [name(:town, "Ford", 625, 440)] and listed(tab) == ["Ford Town, 126 m"]
}

test "a file with a bad name or pin is refused and the map stays, but one from before names opens" {
  set_time_limit(120s)
  kept = Sketch { strokes: [], names: [name(:region, "Main", 400, 600)] }
  file = json.encode(kept)
  tab = open_with(kept)
  for at, bad in [file.replace("Main", "a".repeat(41)), file.replace("600", "641")] {
    open_bytes(tab, "bad{at}.json", bad)
    expect tab.has_text(css(".toast"), "isn’t a sketch")
      and not has_dialog(tab)
      and saved(tab) == kept
  }

  open_bytes(tab, "old.json", json.encode(samples.example()).replace(`,"names":[]`, ""))
  tab.click("Replace it")
  settle(tab)
  expect tab.texts(css(".figures dd")) == ["34,439 km²", "1,515 km²", "3,048 m"]
    and listed(tab) == []
  expect tab.texts(css("tbody td:first-child, tbody th"))
    == ["Selund", "Isund", "Rosiel", "Rosora", "Wenwyn", "Roswyn", "Narin", "Kelwyn"]
}

test "200 names change no figure, and are all as they were after the land is flooded and restored" {
  set_time_limit(180s)
  names = many_names(Atlas.of(samples.example()).water, 1)
  tab = open_with(example_with(names))
  before = listed(tab)
  expect before.size == 200
  expect tab.texts(css(".figures dd")) == ["34,439 km²", "1,515 km²", "3,048 m"]
  tab.click("Water")
  draw(tab, [(20.0, 20.0), (940.0, 20.0), (940.0, 620.0), (20.0, 620.0)])
  expect saved(tab).names == names and listed(tab).count(line => line.contains("Waiting")) == 160
  tab.click("Undo")
  settle(tab)
  expect listed(tab) == before
}
