import json
import test_tabs { BrowserTab, open_tab }
import ../doodles { island, stroke }
import ../mapmaker { board, draw, new_map, open_file, open_with, save_unheard, saved, settle }
import ../samples

with test_tabs

type Change = stroke | erasure | title | new_map | opening

fn make(tab: BrowserTab, change: Change) {
  match change {
    :stroke => draw(tab, [(600.0, 400.0)])
    :erasure => {
      tab.click("Erase")
      draw(tab, [(300.0, 300.0)])
    }
    :title => tab.type("Title", "Skye")
    :new_map => new_map(tab, "The example")
    :opening => open_file(tab, island([]))
  }

  if change is :new_map | :opening { tab.click("Replace it") }
}

test "every change starts from the newest save, and Undo goes back to that and no further" {
  set_time_limit(120s)
  (mine, other) = (stroke(:ridge, [(300, 300)]), stroke(:valley, [(400, 200)]))
  theirs = Sketch { ..island([other, mine]), seed: 9 }
  change = each(Change.all)
  tab = open_with(island([]))
  draw(tab, [(300.0, 300.0)])
  save_unheard(tab, theirs)
  make(tab, change)
  expect saved(tab) == match change {
    :stroke => theirs.plus(stroke(:ridge, [(600, 400)]))
    :erasure => Sketch { ..island([other]), seed: 9 }
    :title => Sketch { ..theirs, title: "Skye" }
    :new_map => samples.example()
    :opening => island([])
  }

  tab.click("Undo")
  expect saved(tab) == theirs and tab.is_disabled("Undo")
}

test "neither Undo nor Redo replaces a save that this tab hadn't heard of" {
  set_time_limit(120s)
  theirs = island([stroke(:valley, [(400, 200)])])
  tab = open_with(island([]))
  for x in [300.0, 500.0] { draw(tab, [(x, 300.0)]) }
  tab.click("Undo")
  save_unheard(tab, theirs)
  tab.click(each("Undo", "Redo"))
  expect saved(tab) == theirs and tab.is_disabled("Undo") and tab.is_disabled("Redo")
}

test "an erasure and the title that's typed next are undone one at a time" {
  set_time_limit(120s)
  tab = open_with(island([]))
  tab.type("Title", "Mull")
  draw(tab, [(300.0, 300.0)])
  make(tab, :erasure)
  tab.type("Title", "Skye")
  tab.click("Undo")
  expect saved(tab) == Sketch { ..island([]), title: "Mull" }
}

type Detour = erased | undone | redone | reopened | other_tab

test "typing is a new step after anything else, even what leaves the sketch as it was" {
  set_time_limit(120s)
  mull = Sketch { ..island([]), title: "Mull" }
  tab = open_with(island([]))
  tab.type("Title", "Mull")
  match each(Detour.all) {
    :erased => {
      draw(tab, [(300.0, 300.0)])
      make(tab, :erasure)
    }
    :undone => {
      make(tab, :stroke)
      tab.click("Undo")
    }
    :redone => for button in ["Undo", "Redo"] { tab.click(button) }
    :reopened => {
      make(tab, :opening)
      open_file(tab, mull)
    }
    :other_tab => for next in [island([]), mull] { tab.store(:unsent, "sketch", json.encode(next)) }
  }

  expect saved(tab) == mull
  tab.type("Title", "Skye")
  tab.click("Undo")
  expect saved(tab) == mull
}

test "Undo goes back 200 steps, and Redo brings them all back" {
  set_time_limit(300s)
  tab = open_with(Sketch { strokes: [] })
  tab.focus(board())
  for _ in 0..2 * 201 { tab.press("space") }
  for _ in 0..199 { tab.press("ctrl+z") }
  expect saved(tab).strokes.size == 2 and tab.is_enabled("Undo")
  tab.press("ctrl+z")
  expect saved(tab).strokes.size == 1 and tab.is_disabled("Undo")
  for _ in 0..200 { tab.press("ctrl+shift+z") }
  expect saved(tab).strokes == List.filled(201, stroke(:ridge, [(480, 320)]))
  expect tab.is_disabled("Redo")
}

test "a title is typed as one step, even if a stroke begins before the field is left" {
  set_time_limit(120s)
  tab = open_with(island([]))
  tab.type("Title", "Skye")
  draw(tab, [(300.0, 320.0), (400.0, 320.0)])
  expect saved(tab).title == "Skye" and saved(tab).strokes.size == 2
  tab.click("Undo")
  expect tab.value("Title") == "Skye"
  tab.click("Undo")
  expect tab.value("Title") == "" and tab.is_disabled("Undo")
}

test "Undo can't erase what another tab has drawn" {
  set_time_limit(120s)
  tab = open_with(island([]))
  draw(tab, [(300.0, 300.0)])
  other = open_tab("/")
  settle(other)
  draw(other, [(500.0, 300.0)])
  expect tab.is_disabled("Undo") and saved(tab).strokes.size == 3
}
