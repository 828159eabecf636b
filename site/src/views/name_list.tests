import test_tabs { css }
import ../doodles { example_with, many_names, name }
import ../map/atlas { Atlas }
import ../mapmaker { draw, give_name, listed, open_page, open_with, saved, settle, spelling }
import ../samples
import ../sketch { Sketch }

with test_tabs

const harn_and_wend: List<Text> = [
  "Harn River, 178 km, drains 11,831 km²",
  "Wend River, 142 km, drains 5,202 km², joins the Harn",
]

test "rivers and towns are listed with their figures, and a drop tells of those on its way" {
  set_time_limit(180s)
  tab = open_page()
  tab.set_reduced_motion(true)
  give_name(tab, "River", "Harn", 592.0, 434.0)
  give_name(tab, "River", "Wend", 531.0, 405.0)
  give_name(tab, "Town", "Ford", 560.0, 410.0)
  give_name(tab, "Town", "Highgate", 625.0, 440.0)
  expect listed(tab) == harn_and_wend + ["Ford Town, 126 m", "Highgate Town, 126 m"]
  tab.click("Rain")
  draw(tab, [(420.0, 260.0)])
  expect tab.texts(css("#story p"))[1..] == [
    "It follows the Wend.",
    "It crosses Lake Seliel, which spills at 174 m.",
    "It passes Ford.",
    "It follows the Harn.",
    "It reaches the sea after 136 km.",
  ]
}

test "a stream that ends in a lake is listed as of the shore, but not one that runs on below it" {
  set_time_limit(180s)
  tab = open_page()
  give_name(tab, "River", "Beck", 708.0, 270.0)
  give_name(tab, "River", "Wend", 531.0, 405.0)
  expect listed(tab) == [
    "Beck River, 27 km, drains 268 km², flows into Lake Wenara",
    "Wend River, 142 km, drains 5,202 km², joins the Selund",
  ]
  give_name(tab, "Lake", "The Deep", 620.0, 255.0)
  expect listed(tab)[0] == "Beck River, 27 km, drains 268 km², flows into The Deep"
}

test "when a ridge puts two names on one river, the newer waits until the older goes" {
  set_time_limit(180s)
  tab = open_page()
  give_name(tab, "River", "Harn", 592.0, 434.0)
  give_name(tab, "River", "Wend", 531.0, 405.0)
  tab.click("Ridge")
  draw(tab, [(300.0, 400.0), (380.0, 420.0)])
  expect listed(tab)
    == ["Harn River, 198 km, drains 14,153 km²", "Wend Waiting, because that river is the Harn"]
  tab.click("Remove Harn")
  expect listed(tab) == ["Wend River, 198 km, drains 14,153 km²"]
  expect tab.texts(css("tbody tr"))[0] == "Wend 198 14,153"
  for _ in 0..2 { tab.click("Undo") }
  settle(tab)
  expect listed(tab) == harn_and_wend
}

test "names that a lake drowns outlast a reload, and come back when it's rubbed out" {
  set_time_limit(180s)
  tab = open_page()
  give_name(tab, "Lake", "The Deep", 620.0, 255.0)
  give_name(tab, "Lake", "Mirrormere", 462.0, 365.0)
  give_name(tab, "Town", "Fell", 550.0, 305.0)
  before: List<Text> = [
    "The Deep Lake, 1,220 km², at 376 m",
    "Mirrormere Lake, 284 km², at 174 m",
    "Fell Town, 464 m",
  ]
  expect listed(tab) == before
  tab.click("Water")
  draw(tab, [(450.0, 350.0), (630.0, 230.0), (650.0, 260.0), (470.0, 380.0)])
  expect listed(tab) == [
    "The Deep Lake, 1,267 km², at 175 m",
    "Mirrormere Waiting, because that lake is The Deep",
    "Fell Waiting, because the town is under water",
  ]
  tab.reload()
  tab.click("Erase")
  draw(tab, [(450.0, 350.0)])
  expect listed(tab) == before
}

test "a peak keeps its name as it rises, and the name waits while there's no peak" {
  set_time_limit(180s)
  tab = open_page()
  give_name(tab, "Peak", "Gull Rock", 130.0, 117.0)
  expect listed(tab) == ["Gull Rock Peak, 823 m"]
  tab.click("Ridge")
  draw(tab, [(120.0, 122.0), (150.0, 108.0)])
  expect listed(tab) == ["Gull Rock Peak, 1,498 m"]
  tab.click("Erase")
  for _ in 0..2 { draw(tab, [(135.0, 115.0)]) }
  expect listed(tab) == ["Gull Rock Waiting, because there’s no peak within 5 km"]
  tab.click("Undo")
  settle(tab)
  expect listed(tab) == ["Gull Rock Peak, 823 m"]
}

test "a name that has no room is flagged, and one that's waiting can be renamed" {
  set_time_limit(120s)
  names = [
    name(:region, "Ice", 894, 75), name(:lake, "Mere", 20, 20), name(:region, "Main", 400, 600),
  ]
  tab = open_with(Sketch { strokes: [], names })
  tab.click("None")
  tab.press_in("Rename Mere", "enter")
  expect tab.value(spelling()) == "Mere"
  for key in ["T", "a", "r", "n", "enter"] { tab.press(key) }
  expect tab.is_focused("Rename Tarn")
  expect listed(tab) == [
    "Ice Region No room on the map",
    "Tarn Waiting, because there’s no lake within 5 km",
    "Main Region",
  ]
  expect saved(tab).names == [names[0], name(:lake, "Tarn", 20, 20), names[2]]
}

test "double-clicking Remove takes one name, and a separate click takes the next" {
  set_time_limit(120s)
  names = [
    name(:town, "Ford", 560, 410), name(:town, "Highgate", 625, 440), name(:town, "Fell", 550, 305),
  ]
  tab = open_with(example_with(names))
  tab.double_click("Remove Ford")
  expect saved(tab).names == names[1..]
  tab.click("Remove Highgate")
  expect saved(tab).names == names[2..]
  expect tab.is_focused("Remove Fell")
}

test "200 names change no figure, and are all as they were after the land is flooded and restored" {
  set_time_limit(180s)
  names = many_names(Atlas.of(samples.example()).water, 1)
  tab = open_with(example_with(names))
  before = listed(tab)
  expect before.size == 200
  expect tab.texts(css(".figures dd")) == ["34,439 km²", "1,515 km²", "3,048 m"]
  tab.click("Water")
  draw(tab, [(20.0, 20.0), (940.0, 20.0), (940.0, 620.0), (20.0, 620.0)])
  expect saved(tab).names == names and listed(tab).count(line => line.contains("Waiting")) == 160
  tab.click("Undo")
  settle(tab)
  expect listed(tab) == before
}
