import json
import test_tabs { BrowserTab }
import ../doodles { island, stroke }
import ../mapmaker { draw, open_with }

with test_tabs

// A tab that's frozen, or in the back/forward cache, isn't told of another's save.
fn save_unheard(tab: BrowserTab, theirs: Sketch) {
  tab.store(:local, "sketch", json.encode(theirs), is_heard: false)
}

test "a stroke doesn't erase one that another tab drew while this one slept" {
  (theirs, mine) = (stroke(:ridge, [(400, 300)]), stroke(:ridge, [(300, 300)]))
  tab = open_with(island([]))
  save_unheard(tab, island([theirs]))
  draw(tab, [(300.0, 300.0)])
  expect mapmaker.saved(tab) == island([theirs, mine])
}
