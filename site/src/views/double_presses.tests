import json
import test_tabs { BrowserTab, css, open_blank_tab, wait }
import ../doodles { island, name }
import ../mapmaker { board, new_map, saved, settle }
import ../sketch { Sketch }

with test_tabs

type Way = mouse | finger

// The second press falls on the same spot, whatever is there by then.
fn press(tab: BrowserTab, target: Str, way: Way, is_double: Bool) {
  wait(1s)
  settle(tab)
  match way {
    :mouse => if is_double { tab.double_click(target) } else { tab.click(target) }
    :finger => {
      tab.hover(target)
      (button, page) = (tab.bounding_box(target), tab.bounding_box(css("html")))
      (x, y) = (button.x + button.width / 2.0 - page.x, button.y + button.height / 2.0 - page.y)
      tab.tap(target)
      if is_double {
        tab.finger_down(css("html"), x + 5.0, y)
        tab.finger_up()
      }
    }
  }

  wait(1s)
  settle(tab)
}

// All that a stray press could change. It leaves out the seed, which a new map picks at random.
fn state(tab: BrowserTab) -> Text {
  kept = saved(tab)
  [
    "{kept.strokes.size} strokes, {kept.names.size} names, {tab.downloads().size} files",
    "{tab.count(css("dialog"))} dialogs, {tab.count(css(".trip button"))} drops",
    "Streams at {tab.value("Streams")}, typing: {tab.is_focused("Title")}",
    tab.texts(css("[aria-pressed=true]")).join(", "),
  ].join("; ")
}

// Each kind of button that goes away, after the presses that bring it up.
fn buttons() -> List<(List<Text>, Text)> {
  rename = css(".my-names li:first-child button:first-of-type")
  remove = css(".my-names li:first-child button:last-of-type")
  [
    (["Ridge"], "Dismiss"),
    ([], remove),
    ([rename], "Keep"),
    ([rename], "Cancel"),
    (["Rain", "New map", "A surprise"], "Cancel"),
    ([board()], "Remove the raindrop"),
    (["Name", "New map", "A surprise"], "Cancel"),
    (["New map", "A blank island"], "Replace it"),
    (["Undo", "New map", "A blank island"], "Save the sketch and go on"),
    (["Save"], "The sketch, to open later"),
    (["New map"], "The example"),
    (["New map"], "Open sea, to draw a coast"),
    ([board()], css(".toast button")),
  ]
}

// The page has a notice to dismiss, and names that are just alike.
fn open_in(browser: Str, width: Int, height: Int) -> BrowserTab {
  tab = open_blank_tab(browser: browser)
  tab.resize(width, height)
  tab.store(:local, "sketch", "damaged")
  tab.visit("/")
  settle(tab)
  named = Sketch { ..island([]), names: List.filled(3, name(:town, "Ford", 560, 410)) }
  tab.store(:unsent, "sketch", json.encode(named))
  tab
}

test "pressing a button that goes away does the same twice as once, whatever takes its place" {
  set_time_limit(300s)
  (width, height, way) =
    each((1400, 900, Way.mouse), (1400, 900, Way.finger), (360, 740, Way.finger))
  (once, twice) = (open_in("once", width, height), open_in("twice", width, height))
  for (lead_up, target) in buttons() {
    for tab in [once, twice] {
      for step in lead_up { tab.click(step) }
      press(tab, target, way, tab == twice)
    }

    expect (target, state(twice)) == (target, state(once))
  }
}

test "a finger draws where a button was after a pause, elsewhere at once, and with each quick tap" {
  set_time_limit(120s)
  tab = open_in("tablet", 1400, 900)
  for (pause, aside) in [(600ms, 0.0), (0ms, 60.0)] {
    before = saved(tab).strokes.size
    new_map(tab, "A surprise")
    (button, map) = (tab.bounding_box("Cancel"), tab.bounding_box(board()))
    tab.tap("Cancel")
    wait(pause)
    for _ in 0..2 {
      (x, y) = (button.x + button.width / 2.0 - map.x, button.y + button.height / 2.0 - map.y)
      tab.finger_down(board(), x + aside, y)
      tab.finger_up()
    }

    expect saved(tab).strokes.size == before + 2
  }
}
