import json
import test_tabs { BrowserTab, css }
import ../doodles { example_with, name }
import ../mapmaker {
  begin_drawing, board, color_at, draw, give_name, open_page, open_with, press_with_name,
  save_picture, saved, scale, settle, spelling,
}
import ../pictures/picture { Picture }

with test_tabs

const ford = name(:town, "Ford", 480, 320)
const sea = name(:region, "Western Sea", 400, 600)

fn open_named() -> BrowserTab {
  tab = open_with(example_with([ford, sea]))
  tab.click("Name")
  tab
}

test "pressing a town or a region's name edits it, even if the pointer slips" {
  set_time_limit(120s)
  tab = open_named()
  for (x, y, was, now) in [(481.0, 321.0, "Ford", "Fell"), (440.0, 600.0, "Western Sea", "Main")] {
    draw(tab, [(x, y), (x + 2.0, y)])
    expect tab.value(spelling()) == was
    tab.type(spelling(), now)
    tab.press("enter")
  }

  expect saved(tab).names == [name(:town, "Fell", 480, 320), name(:region, "Main", 400, 600)]
  press_with_name(tab, 478.0, 324.0)
  tab.click("New town")
  for key in ["Y", "enter"] { tab.press(key) }
  expect saved(tab).names[2..] == [name(:town, "Y", 478, 324)]
}

test "a drag moves a name in one step, unless it's interrupted, or the name is hidden" {
  set_time_limit(120s)
  tab = open_named()
  begin_drawing(tab, [(480.0, 320.0), (600.0, 350.0)])
  expect color_at(tab, 609.0, 350.0, canvas: "#overlay").r == 0xd6
  tab.press("escape")
  tab.pointer_up()
  draw(tab, [(480.0, 320.0), (620.0, 255.0)])
  expect tab.has_text(css(".toast"), "Ford stays") and tab.is_disabled("Undo")
  draw(tab, [(440.0, 600.0), (500.0, 400.0), (660.0, 255.0)])
  expect saved(tab).names == [ford, name(:region, "Western Sea", 620, 255)]
  tab.click("Undo")
  expect saved(tab).names == [ford, sea] and tab.is_disabled("Undo")
  tab.click("None")
  draw(tab, [(480.0, 320.0), (600.0, 350.0)])
  expect saved(tab).names == [ford, sea]
}

// How far east the middle of a region's lettering is in the picture, at this height on the sheet.
fn lettering_middle(tab: BrowserTab, y: Int) -> Int {
  picture = Picture.from_png(save_picture(tab).body)
  pixels =
    picture.bytes.chunk(3 * y, 4 * picture.width).chunks(4).map(it => it[..3] == [0x6e, 0x2f, 0x1c])
  (first, last) = (pixels.find(true) else panic("no lettering"), pixels.find_last(true) else 0)
  (first + last) / 6
}

test "a region's name that has slid in from the side moves as far as the hand does" {
  set_time_limit(120s)
  tab = open_page()
  give_name(tab, "Region", "The Great Western Ocean", 40.0, 450.0)
  before = saved(tab)
  expect (lettering_middle(tab, 450) - 159).abs() <= 4
  draw(tab, [(150.0, 450.0), (250.0, 450.0)])
  expect (lettering_middle(tab, 450) - 259).abs() <= 4
  tab.click("Undo")
  expect saved(tab) == before
  tab.click("Redo")
  tab.reload()
  settle(tab)
  expect (lettering_middle(tab, 450) - 259).abs() <= 4
}

test "the keys pick a town up and put it down, or edit it where it is" {
  set_time_limit(120s)
  tab = open_named()
  tab.focus(board())
  for key in ["space", "right", "shift+up", "space", "space", "space"] { tab.press(key) }
  expect saved(tab).names == [name(:town, "Ford", 492, 319), sea]
  for key in ["backspace", "enter"] { tab.press(key) }
  expect saved(tab).names == [sea] and tab.is_focused(board())
}

test "on a phone a finger can drag a town that it only comes near" {
  set_time_limit(120s)
  tab = open_named()
  tab.resize(360, 740)
  unit = scale(tab)
  tab.finger_down(board(), 480.0 * unit - 8.0, 320.0 * unit + 5.0)
  tab.finger_move(board(), 600.0 * unit, 360.0 * unit)
  tab.finger_up()
  expect saved(tab).names == [name(:town, "Ford", 600, 360), sea]
}

test "a tap doesn't also press the box that opens under the finger" {
  set_time_limit(120s)
  tab = open_named()
  tab.resize(360, 400)
  tab.scroll_by(board(), 0.0, 210.0)
  (map, unit) = (tab.bounding_box(board()), scale(tab))
  tab.finger_down(board(), 592.0 * unit, 434.0 * unit)
  tab.finger_up()
  button = tab.bounding_box("Cancel")
  expect button.x < map.x + 592.0 * unit < button.x + button.width
  expect button.y < map.y + 434.0 * unit < button.y + button.height
  expect tab.value(spelling()) == "Selund" and tab.is_focused(spelling())
}

test "a name that's kept doesn't erase one that another tab gave while the box was open" {
  set_time_limit(120s)
  (theirs, is_heard) = (name(:river, "Harn", 660, 343), each(false, true))
  tab = open_named()
  press_with_name(tab, 592.0, 434.0)
  tab.type(spelling(), "Avon")
  tab.store(:unsent, "sketch", json.encode(example_with([theirs])), is_heard: is_heard)
  tab.press("enter")
  settle(tab)
  expect saved(tab).names.map(it => it.text) == ["Harn", "Avon"]
  expect tab.texts(css("tbody tr"))[0] == "Harn 178 11,831"
}

test "a town that another tab moves while it's being renamed stays, and the new name is added" {
  set_time_limit(120s)
  tab = open_page()
  give_name(tab, "Town", "Ford", 560.0, 410.0)
  tab.click("Rename Ford")
  tab.type(spelling(), "Oxford")
  other = open_page()
  other.click("Name")
  draw(other, [(560.0, 410.0), (625.0, 440.0)])
  tab.press("enter")
  expect saved(tab).names == [name(:town, "Ford", 625, 440), name(:town, "Oxford", 560, 410)]
}
