import json
import random
import test_tabs { css }
import ../doodles { island, stroke }
import ../mapmaker {
  board, draw, is_asking, new_map, open_file, open_page, save_picture, save_sketch, saved, settle,
}
import ../samples
import ../sketch { Sketch }

with test_tabs

const hill = stroke(:ridge, [(480, 320)])

test "a first visit asks nothing, but a ridge is asked about after a picture and a reload" {
  set_time_limit(120s)
  tab = open_page()
  new_map(tab, "A blank island")
  blank = saved(tab)
  expect not is_asking(tab) and blank.strokes.size == 1
  draw(tab, [(480.0, 320.0)])
  _ = save_picture(tab)
  tab.reload()
  new_map(tab, "A surprise")
  expect is_asking(tab)
  tab.press("escape")
  expect not is_asking(tab) and saved(tab) == blank.plus(hill)
  tab.reload()
  expect saved(tab) == blank.plus(hill)
}

test "Open asks about a title by its name, and can save the old map first" {
  set_time_limit(120s)
  skye = Sketch { ..island([]), title: "Skye" }
  tab = open_page()
  tab.type("Title", "Harn")
  open_file(tab, skye)
  expect is_asking(tab) and tab.name_of(css("dialog")).contains("Harn")
  tab.click("Save the sketch and go on")
  expect tab.downloads().map(file => file.name) == ["Harn.json"]
  expect tab.downloads()[0].text() == json.encode(Sketch { ..samples.example(), title: "Harn" })
  expect saved(tab) == skye and tab.value("Title") == "Skye"
  new_map(tab, "The example")
  expect not is_asking(tab) and saved(tab) == samples.example()
}

test "work that's replaced and brought back is asked about again, until it's saved" {
  set_time_limit(120s)
  tab = open_page()
  draw(tab, [(480.0, 320.0)])
  new_map(tab, "A blank island")
  tab.click("Replace it")
  expect tab.downloads() == [] and saved(tab).strokes.size == 1
  tab.click("Undo")
  new_map(tab, "A blank island")
  tab.click("Cancel")
  expect saved(tab) == samples.example().plus(hill)
  save_sketch(tab)
  new_map(tab, "A blank island")
  expect not is_asking(tab) and saved(tab).strokes.size == 1
}

test "another tab's work is asked about, but not for a file that isn't a sketch" {
  set_time_limit(120s)
  (tab, other) = (open_page(), open_page())
  draw(other, [(480.0, 320.0)])
  new_map(tab, "A blank island")
  tab.click("Cancel")
  tab.add_file("hello.json", "application/json", "hello")
  tab.type(css("input[type=file]"), "hello.json")
  expect tab.has_text(css(".toast"), "isn’t a sketch") and not is_asking(tab)
  expect saved(tab) == samples.example().plus(hill)
}

type Move = draw | title | save | undo | redo | reload | other_tab | new_map | open

// Every map here has its own seed, by which `safe` keeps it as it was started, opened or saved.
test "whatever two tabs do, the page asks just when work would be lost, and does as it's told" {
  set_time_limit(240s)
  var dice = random.new(each(0..3)), tabs = [open_page(), open_page()], safe = Map<u32, Sketch>()
  var asked = 0, unasked = 0
  safe[samples.example().seed] = samples.example()
  draw(tabs[0], [(480.0, 320.0)])
  for step in 0..u32(45) {
    (tab, move) = (tabs[0], Move.all[dice.below(Move.all.size)])
    (before, files) = (saved(tab), tab.downloads().size)
    match move {
      :draw => for _ in 0..2 { tab.press_in(board(), "space") }
      :title => tab.type("Title", if before.title == "" { "H" } else { "" })
      :save => {
        save_sketch(tab)
        safe[before.seed] = before
      }
      :undo => tab.press_in(board(), "ctrl+z")
      :redo => tab.press_in(board(), "ctrl+shift+z")
      :reload => tab.reload()
      :other_tab => tabs.reverse()
      :new_map => new_map(tab, "A blank island")
      :open => open_file(tab, Sketch { ..island([]), seed: 100 + step })
    }

    if move is not (:new_map | :open) { continue }
    expect is_asking(tab) == (safe.get(before.seed) != before)
    var answer = ""
    if is_asking(tab) {
      answer = ["Save the sketch and go on", "Replace it", "Cancel"][asked % 3]
      tab.click(answer)
      asked += 1
    } else {
      unasked += 1
    }

    expect not is_asking(tab) and (saved(tab) == before) == (answer == "Cancel")
    given = tab.downloads()[files..].map(file => json.decode<Sketch>(file.body))
    expect given == List.filled(Int(answer.starts_with("Save")), before)
    if not given.is_empty() { safe[before.seed] = before }
    if answer != "Cancel" { safe[saved(tab).seed] = saved(tab) }
  }

  expect asked >= 3 and unasked >= 2
}
