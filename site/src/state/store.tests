import json
import test_tabs { css, open_blank_tab }
import ../doodles { island, stroke }
import ../mapmaker { draw, open_page, open_with, save_unheard, saved, settle }

with test_tabs

test "a stroke doesn't erase one that another tab drew while this one slept" {
  (theirs, mine) = (stroke(:ridge, [(400, 300)]), stroke(:ridge, [(300, 300)]))
  tab = open_with(island([]))
  save_unheard(tab, island([theirs]))
  draw(tab, [(300.0, 300.0)])
  expect saved(tab) == island([theirs, mine])
}

test "strokes that are drawn while the storage is full are saved when there's room" {
  set_time_limit(120s)
  tab = open_with(island([]))
  tab.set_storage_full(true)
  for x in [300.0, 400.0, 500.0] { draw(tab, [(x, 300.0)]) }
  tab.click("Undo")
  tab.set_storage_full(false)
  draw(tab, [(600.0, 300.0)])
  expect saved(tab) == island([300, 400, 600].map(x => stroke(:ridge, [(u16(x), 300)])))
}

// No step of a test can kill the browser, so this asks where the sketch is kept.
test "the sketch is kept where it outlasts a crash, even one that an earlier version saved" {
  set_time_limit(120s)
  tab = open_blank_tab()
  tab.store(:local, "sketch", json.encode(island([])))
  for x in [300.0, 400.0] {
    tab.visit("/")
    settle(tab)
    draw(tab, [(x, 300.0)])
  }

  expect tab.stored(:unsent, "sketch")
    == json.encode(island([stroke(:ridge, [(300, 300)]), stroke(:ridge, [(400, 300)])]))
}

test "clearing the saved sketch from outside the tab shows the example, and empties Undo" {
  set_time_limit(120s)
  tab = open_page()
  example = tab.texts(css(".figures dd"))
  draw(tab, [(480.0, 320.0)])
  tab.type("Title", "Harn")
  expect tab.texts(css(".figures dd")) != example and tab.is_enabled("Undo")
  tab.store(:unsent, "sketch", none)
  settle(tab)
  expect tab.texts(css(".figures dd")) == example
  expect tab.value("Title") == "" and tab.is_disabled("Undo")
}
