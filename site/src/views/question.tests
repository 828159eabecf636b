import json
import random
import test_tabs { css }
import ../doodles { island, stroke }
import ../mapmaker {
  board, draw, has_dialog, is_asking, new_map, open_bytes, open_file, open_page, open_with,
  save_picture, save_sketch, saved, settle,
}
import ../samples
import ../sketch { Sketch }

with test_tabs

const hill = stroke(:ridge, [(480, 320)])

test "a first visit asks nothing, but a ridge is asked about after a picture and a reload" {
  set_time_limit(120s)
  tab = open_page()
  new_map(tab, "A blank island")
  blank = saved(tab)
  expect not has_dialog(tab) and blank.strokes.size == 1
  draw(tab, [(480.0, 320.0)])
  _ = save_picture(tab)
  tab.reload()
  new_map(tab, "A surprise")
  expect is_asking(tab)
  tab.press("escape")
  expect not has_dialog(tab) and saved(tab) == blank.plus(hill)
  tab.reload()
  expect saved(tab) == blank.plus(hill)
}

test "Open asks about a title by its name, and can save the old map first" {
  set_time_limit(120s)
  skye = Sketch { ..island([]), title: "Skye" }
  tab = open_page()
  tab.type("Title", "Harn")
  open_file(tab, skye)
  expect is_asking(tab) and tab.name_of(css("dialog")).contains("Harn")
  tab.click("Save the sketch and go on")
  expect tab.downloads().map(file => file.name) == ["Harn.json"]
  expect tab.downloads()[0].text() == json.encode(Sketch { ..samples.example(), title: "Harn" })
  expect saved(tab) == skye and tab.value("Title") == "Skye"
  new_map(tab, "The example")
  expect not has_dialog(tab) and saved(tab) == samples.example()
}

test "work that's replaced and brought back is asked about again, until it's saved" {
  set_time_limit(120s)
  tab = open_page()
  draw(tab, [(480.0, 320.0)])
  new_map(tab, "A blank island")
  tab.click("Replace it")
  expect tab.downloads() == [] and saved(tab).strokes.size == 1
  tab.click("Undo")
  new_map(tab, "A blank island")
  tab.click("Cancel")
  expect saved(tab) == samples.example().plus(hill)
  save_sketch(tab)
  new_map(tab, "A blank island")
  expect not has_dialog(tab) and saved(tab).strokes.size == 1
}

test "another tab's work is asked about, but not for a file that isn't a sketch" {
  set_time_limit(120s)
  (tab, other) = (open_page(), open_page())
  draw(other, [(480.0, 320.0)])
  new_map(tab, "A blank island")
  tab.click("Cancel")
  open_bytes(tab, "hello.json", "hello")
  expect tab.has_text(css(".toast"), "isn’t a sketch") and not has_dialog(tab)
  expect saved(tab) == samples.example().plus(hill)
}

test "cancelling the question leaves the map, tool, raindrop, Undo and Redo, whatever is pressed" {
  set_time_limit(120s)
  tab = open_page()
  for x in [480.0, 500.0] { draw(tab, [(x, 320.0)]) }
  tab.click("Undo")
  tab.click("Rain")
  draw(tab, [(400.0, 300.0)])
  (shown, kept) = (tab.screen(), tab.stored(:unsent, "sketch"))
  new_map(tab, "Open sea, to draw a coast")
  for key in ["v", "ctrl+z", "escape"] { tab.press(key) }
  expect tab.is_focused("New map")
  for _ in 0..2 {
    open_file(tab, island([]))
    tab.click(css("dialog h2"))
    for key in ["v", "ctrl+z"] { tab.press(key) }
    tab.click("Cancel")
  }

  expect tab.screen() == shown and tab.stored(:unsent, "sketch") == kept
  tab.click("Undo")
  expect saved(tab) == samples.example() and tab.is_disabled("Undo")
}

test "the question is answered by the keys, and starts on the answer that loses nothing" {
  set_time_limit(120s)
  tab = open_with(island([]))
  new_map(tab, "Open sea, to draw a coast")
  expect tab.is_focused("Save the sketch and go on")
  for key in ["tab", "enter"] { tab.press(key) }
  expect saved(tab).strokes == [] and tab.downloads() == []
  expect tab.attribute("Coast", "aria-pressed") == "true"
}

test "double-clicking an answer draws nothing, but a double-click on the map is two taps" {
  set_time_limit(180s)
  harn = Sketch { ..samples.example(), title: "Harn" }
  tab = open_page()
  tab.resize(1400, 900)
  tab.type("Title", "Harn")
  for answer in ["Cancel", "Replace it", "Save the sketch and go on"] {
    new_map(tab, "A blank island")
    tab.double_click(answer)
    if answer != "Cancel" {
      expect saved(tab).strokes.map(it => it.pen) == [:coast]
      tab.click("Undo")
    }

    settle(tab)
    expect saved(tab) == harn and tab.texts(css("#lakes")) == ["1,515 km²"]
  }

  expect tab.downloads().map(file => file.name) == ["Harn.json"]
  tab.double_click(board())
  expect saved(tab) == harn.plus(hill).plus(hill)
}

test "an answer doesn't give up what another tab drew after the question" {
  set_time_limit(120s)
  (answer, is_heard) = (each("Replace it", "Save the sketch and go on"), each(false, true))
  theirs = Sketch { ..island([hill]), title: "Skye" }
  tab = open_with(island([]))
  new_map(tab, "The example")
  tab.store(:unsent, "sketch", json.encode(theirs), is_heard: is_heard)
  tab.click(answer)
  if answer == "Replace it" or not is_heard {
    expect saved(tab) == theirs and tab.name_of(css("dialog")).contains("Skye")
    expect tab.has_text(css("dialog"), "another tab")
    tab.click(answer)
  }

  expect saved(tab) == samples.example() and not has_dialog(tab)
  expect tab.downloads().any(file => file.text() == json.encode(theirs)) == (answer != "Replace it")
}

test "a double-click doesn't also answer the question when it's put again" {
  set_time_limit(120s)
  theirs = island([hill])
  tab = open_with(island([]))
  new_map(tab, "The example")
  for title in ["Skye", "Mull"] {
    tab.store(:unsent, "sketch", json.encode(Sketch { ..theirs, title }))
    tab.double_click("Replace it")
    expect saved(tab) == Sketch { ..theirs, title } and tab.has_text(css("dialog"), "another tab")
  }
}

test "a sketch that's saved in another tab counts as saved, and leaves Undo alone" {
  set_time_limit(120s)
  (tab, other) = (open_page(), open_page())
  draw(tab, [(480.0, 320.0)])
  save_sketch(other)
  new_map(tab, "A surprise")
  expect not has_dialog(tab)
  tab.click("Undo")
  new_map(tab, "A surprise")
  expect not has_dialog(tab)
  for _ in 0..2 { tab.click("Undo") }
  new_map(tab, "A surprise")
  expect is_asking(tab) and saved(tab) == samples.example()
}

test "a stroke that's undone or erased leaves nothing to ask about" {
  set_time_limit(120s)
  tab = open_page()
  draw(tab, [(480.0, 320.0)])
  tab.click("Undo")
  draw(tab, [(480.0, 320.0)])
  tab.click("Erase")
  draw(tab, [(480.0, 320.0)])
  new_map(tab, "A surprise")
  expect not has_dialog(tab) and saved(tab).strokes.size == 7
}

test "work that the browser had no room for is asked about, and can be saved" {
  set_time_limit(120s)
  tab = open_page()
  tab.set_storage_full(true)
  draw(tab, [(480.0, 320.0)])
  open_file(tab, Sketch { ..island([]), title: "Skye" })
  tab.click("Save the sketch and go on")
  expect tab.downloads()[0].text() == json.encode(samples.example().plus(hill))
  expect not has_dialog(tab) and tab.value("Title") == "Skye"
}

type Move = draw | title | save | undo | redo | reload | other_tab | new_map | open

// Every map here has its own seed, by which `safe` keeps it as it was started, opened or saved.
test "whatever two tabs do, the page asks just when work would be lost, and does as it's told" {
  set_time_limit(240s)
  var dice = random.new(each(0..3)), tabs = [open_page(), open_page()], safe = Map<u32, Sketch>()
  var asked = 0, unasked = 0
  safe[samples.example().seed] = samples.example()
  draw(tabs[0], [(480.0, 320.0)])
  for step in 0..u32(45) {
    (tab, move) = (tabs[0], Move.all[dice.below(Move.all.size)])
    (before, files) = (saved(tab), tab.downloads().size)
    match move {
      :draw => for _ in 0..2 { tab.press_in(board(), "space") }
      :title => tab.type("Title", if before.title == "" { "H" } else { "" })
      :save => {
        save_sketch(tab)
        safe[before.seed] = before
      }
      :undo => tab.press_in(board(), "ctrl+z")
      :redo => tab.press_in(board(), "ctrl+shift+z")
      :reload => tab.reload()
      :other_tab => tabs.reverse()
      :new_map => new_map(tab, "A blank island")
      :open => open_file(tab, Sketch { ..island([]), seed: 100 + step })
    }

    if move is not (:new_map | :open) { continue }
    expect is_asking(tab) == (safe.get(before.seed) != before)
    var answer = ""
    if is_asking(tab) {
      answer = ["Save the sketch and go on", "Replace it", "Cancel"][asked % 3]
      tab.click(answer)
      asked += 1
    } else {
      unasked += 1
    }

    expect not has_dialog(tab) and (saved(tab) == before) == (answer == "Cancel")
    given = tab.downloads()[files..].map(file => json.decode<Sketch>(file.body))
    expect given == List.filled(Int(answer.starts_with("Save")), before)
    if not given.is_empty() { safe[before.seed] = before }
    if answer != "Cancel" { safe[saved(tab).seed] = saved(tab) }
  }

  expect asked >= 3 and unasked >= 2
}
