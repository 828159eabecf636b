import json
import test_tabs { css }
import ../doodles { island, stroke }
import ../mapmaker {
  draw, is_asking, new_map, open_file, open_page, save_picture, save_sketch, saved, settle,
}
import ../samples
import ../sketch { Sketch }

with test_tabs

const hill = stroke(:ridge, [(480, 320)])

test "a first visit asks nothing, but a ridge is asked about after a picture and a reload" {
  set_time_limit(120s)
  tab = open_page()
  new_map(tab, "A blank island")
  blank = saved(tab)
  expect not is_asking(tab) and blank.strokes.size == 1
  draw(tab, [(480.0, 320.0)])
  _ = save_picture(tab)
  tab.reload()
  new_map(tab, "A surprise")
  expect is_asking(tab)
  tab.press("escape")
  expect not is_asking(tab) and saved(tab) == blank.plus(hill)
  tab.reload()
  expect saved(tab) == blank.plus(hill)
}

test "Open asks about a title by its name, and can save the old map first" {
  set_time_limit(120s)
  skye = Sketch { ..island([]), title: "Skye" }
  tab = open_page()
  tab.type("Title", "Harn")
  open_file(tab, skye)
  expect is_asking(tab) and tab.name_of(css("dialog")).contains("Harn")
  tab.click("Save the sketch and go on")
  expect tab.downloads().map(file => file.name) == ["Harn.json"]
  expect tab.downloads()[0].text() == json.encode(Sketch { ..samples.example(), title: "Harn" })
  expect saved(tab) == skye and tab.value("Title") == "Skye"
  new_map(tab, "The example")
  expect not is_asking(tab) and saved(tab) == samples.example()
}

test "work that's replaced and brought back is asked about again, until it's saved" {
  set_time_limit(120s)
  tab = open_page()
  draw(tab, [(480.0, 320.0)])
  new_map(tab, "A blank island")
  tab.click("Replace it")
  expect tab.downloads() == [] and saved(tab).strokes.size == 1
  tab.click("Undo")
  new_map(tab, "A blank island")
  tab.click("Cancel")
  expect saved(tab) == samples.example().plus(hill)
  save_sketch(tab)
  new_map(tab, "A blank island")
  expect not is_asking(tab) and saved(tab).strokes.size == 1
}

test "another tab's work is asked about, but not for a file that isn't a sketch" {
  set_time_limit(120s)
  (tab, other) = (open_page(), open_page())
  draw(other, [(480.0, 320.0)])
  new_map(tab, "A blank island")
  tab.click("Cancel")
  tab.add_file("hello.json", "application/json", "hello")
  tab.type(css("input[type=file]"), "hello.json")
  expect tab.has_text(css(".toast"), "isn’t a sketch") and not is_asking(tab)
  expect saved(tab) == samples.example().plus(hill)
}
