import random
import test_tabs { BrowserTab, css }
import ../doodles { example_with, name }
import ../map/atlas { Atlas }
import ../mapmaker {
  begin_drawing, board, color_at, give_name, is_asking, new_map, open_page, open_with,
  press_with_name, saved, scale, settle, spelling,
}
import ../samples
import ../sketch { Sketch }

with test_tabs

fn offered(tab: BrowserTab) -> List<Text> { tab.texts(css(".naming .segmented button")) }

test "a river is highlighted and named, and nothing else changes, until Undo takes it back" {
  set_time_limit(120s)
  atlas = Atlas.of(samples.example())
  tab = open_page()
  (rows, figures) = (tab.texts(css("tbody tr")), tab.texts(css(".figures dd")))
  press_with_name(tab, 592.0, 434.0)
  expect offered(tab) == ["River", "Town", "Region"] and tab.value(spelling()) == "Selund"
  course = atlas.auto_named.rivers[0].course
  expect course.any(cell => atlas.auto_named.lakes[0].lake.cells.has(cell))
  line = atlas.river_line(atlas.nameable.river_through(course[0])).reversed()[1..]
  for step in 0..course.size by 12 {
    point = line[step]
    expect color_at(tab, point.x, point.y, canvas: "#overlay").r == 0xd6
  }

  expect color_at(tab, 531.0, 405.0, canvas: "#overlay").a == 0
  for key in ["H", "a", "r", "n", "enter"] { tab.press(key) }
  expect tab.texts(css("tbody tr")) == ["Harn 178 11,831"] + rows[1..]
  expect tab.texts(css(".figures dd")) == figures and tab.attribute(board(), "aria-busy") != "true"
  expect color_at(tab, 592.0, 434.0, canvas: "#overlay").a == 0

  press_with_name(tab, 660.0, 343.0)
  expect tab.value(spelling()) == "Harn"
  for key in ["x", "escape"] { tab.press(key) }
  expect saved(tab).names.map(it => it.text) == ["Harn"]
  tab.click("Undo")
  expect tab.texts(css("tbody tr")) == rows and tab.is_disabled("Undo")
}

test "renaming keeps a name's pin and age, a blank removes it, and each is one step" {
  set_time_limit(120s)
  (harn, ford) = (name(:river, "Harn", 592, 434), name(:town, "Ford", 560, 410))
  tab = open_with(example_with([harn, ford]))
  give_name(tab, "Lake", "", 620.0, 255.0)
  give_name(tab, "River", "Harn", 660.0, 343.0)
  expect tab.is_disabled("Undo")
  give_name(tab, "River", "Avon", 660.0, 343.0)
  renamed = [name(:river, "Avon", 592, 434), ford]
  expect saved(tab).names == renamed
  give_name(tab, "River", " ", 660.0, 343.0)
  expect saved(tab).names == [ford] and tab.texts(css("tbody tr"))[0] == "Selund 178 11,831"
  tab.click("Undo")
  expect saved(tab).names == renamed
}

test "the name's box follows my choice, takes 40 characters, and keeps what I typed before choosing" {
  set_time_limit(120s)
  tab = open_page()
  press_with_name(tab, 478.0, 378.0)
  expect tab.value(spelling()) == "Lake Seliel"
    and color_at(tab, 455.0, 365.0, canvas: "#overlay").a > 0
  tab.click("Region")
  expect tab.value(spelling()) == "" and color_at(tab, 455.0, 365.0, canvas: "#overlay").a == 0
  expect tab.is_focused(spelling())
  tab.paste(spelling(), "𐌰".repeat(39))
  for key in ["a", "b"] { tab.press(key) }
  tab.click("Lake")
  longest = "𐌰".repeat(39) + "a"
  expect tab.value(spelling()) == longest
  tab.click("Keep")
  expect saved(tab).names is [lake] and lake.kind == :lake and lake.text == longest
}

test "a press that comes before the map has caught up is offered what's on the new map" {
  set_time_limit(120s)
  tab = open_with(Sketch { strokes: [] })
  new_map(tab, "The example")
  tab.click("Replace it")
  tab.press("n")
  begin_drawing(tab, [(592.0, 434.0)])
  tab.pointer_up()
  tab.press("r")
  expect tab.attribute(board(), "aria-busy") == "true"
  settle(tab)
  expect tab.value(spelling()) == "Selund"
  tab.press("escape")
  expect tab.attribute("Name", "aria-pressed") == "true"
}

test "on a phone a finger names a town, the box leaves the map in view, and the name is unsaved work" {
  set_time_limit(120s)
  tab = open_page()
  tab.resize(360, 740)
  tab.tap("Name")
  tab.finger_down(board(), 560.0 * scale(tab), 410.0 * scale(tab))
  tab.finger_up()
  expect not tab.bounding_box(css(".naming")).overlaps(tab.bounding_box(board()))
  tab.tap("Town")
  tab.type(spelling(), "Ford")
  tab.tap("Keep")
  expect saved(tab).names == [name(:town, "Ford", 560, 410)]
  new_map(tab, "A blank island")
  expect is_asking(tab)
}

const lost_souls = "The Great and Terrible Sea of Lost Souls"

fn open_to_rename() -> BrowserTab {
  tab = open_with(Sketch { strokes: [], names: [name(:region, lost_souls, 480, 320)] })
  tab.click("Rename {lost_souls}")
  tab
}

test "a full name refuses a letter, and takes what fits of a paste, without losing its ending" {
  set_time_limit(120s)
  tab = open_to_rename()
  for key in ["home", "x", "enter"] { tab.press(key) }
  expect saved(tab).names[0].text == lost_souls
  tab.click("Rename {lost_souls}")
  for key in ["home", "x", "backspace"] { tab.press(key) }
  expect tab.value(spelling()) == lost_souls
  for _ in 0..4 { tab.press("delete") }
  tab.paste(spelling(), "Old Grey ")
  tab.press("enter")
  expect saved(tab).names[0].text == "Old Great and Terrible Sea of Lost Souls"
}

// The letters repeat, so the text alone can't tell where an edit was made.
test "wherever I type or paste, the box takes what fits, drops only my selection, and keeps my place" {
  set_time_limit(180s)
  (tab, letters) = (open_to_rename(), "ab𐌰".char_list())
  var dice = random.new(1), expected = List.filled_by(38, _ => letters[dice.below(3)])
  tab.paste(spelling(), Text.from_chars(expected))
  var caret = expected.size
  for _ in 0..30 {
    // Each edit is made from where the last one left the caret.
    for _ in 0..dice.below(5) {
      tab.press("left")
      caret = max(caret - 1, 0)
    }

    selected = min(dice.below(3), expected.size - caret)
    for _ in 0..selected { tab.press("shift+right") }
    added = List.filled_by(dice.between(1, 5), _ => letters[dice.below(3)])
    text = Text.from_chars(added)
    if text is "a" | "b" { tab.press(text) } else { tab.paste(spelling(), text) }
    taken = added.first_items(40 - expected.size + selected)
    expected = expected[..caret] + taken + expected[caret + selected..]
    caret += taken.size
    expect tab.value(spelling()).char_list() == expected
  }
}
