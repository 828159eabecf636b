import json
import test_tabs { TabStorageArea, css, open_blank_tab }
import ../doodles { island, stroke }
import ../mapmaker { draw, new_map, open_page, save_sketch, saved, settle }
import ../samples
import ../sketch { Sketch }

with test_tabs

const empty_stroke = `{"strokes":[{"pen":"ridge","dots":[]}]}`

test "a save that can't be read is reported and offered, until that's dismissed" {
  set_time_limit(120s)
  tab = open_blank_tab()
  tab.store(:local, "sketch", empty_stroke)
  tab.visit("/")
  settle(tab)
  expect tab.texts(css(".figures dd")) == ["34,439 km²", "1,515 km²", "3,048 m"]
  expect tab.texts(css(".damage p"))
    == ["The map that this browser kept couldn’t be read, so the page showed the example instead."]
  draw(tab, [(480.0, 320.0)])
  tab.click("Download the damaged text")
  expect tab.downloads().map(file => file.text()) == [empty_stroke]
  tab.click("Dismiss")
  tab.reload()
  expect saved(tab) == samples.example().plus(stroke(:ridge, [(480, 320)]))
  expect not tab.is_visible(css(".damage"))
}

type Discovery = reloading | hearing | drawing | undoing | saving | replacing

test "however damage is found, its notice outlasts drawing and reloading, and has its very text" {
  set_time_limit(180s)
  discovery = each(Discovery.all)
  older = json.encode(Sketch { ..island([]), title: "Mull" })
  texts: List<Text> = [
    older[..40],
    "",
    "\u{feff} é\r\n\u{0}\"\\ ",
    "null",
    older.replace("760", "961"),
    empty_stroke,
  ]
  (text, has_older) = (texts[Int(discovery)], Int(discovery) % 2 == 0)
  tab = open_blank_tab()
  if has_older { tab.store(:local, "sketch", older) }
  tab.visit("/")
  draw(tab, [(400.0, 320.0)])
  expect not tab.is_visible(css(".damage"))
  tab.store(:unsent, "sketch", text, is_heard: discovery == :hearing)
  match discovery {
    :reloading => tab.reload()
    :hearing => {}
    :drawing => draw(tab, [(440.0, 320.0)])
    :undoing => tab.click("Undo")
    :saving => save_sketch(tab)
    :replacing => {
      new_map(tab, "A blank island")
      tab.click("Cancel")
    }
  }

  // A tab that was already open goes on with the last map that it could read.
  title = if has_older { "Mull" } else { "The Isle of Uliel" }
  notices = tab.texts(css(".damage p"))
  expect notices is [said] and said.contains("an older map, “{title}”")
  expect tab.attribute("Title", "placeholder") == title
  draw(tab, [(480.0, 320.0)])
  tab.reload()
  expect tab.texts(css(".damage p")) == notices
  tab.click("Download the damaged text")
  expect tab.downloads().last()?.body == text.bytes.list()
}

test "a notice of damage that's dismissed stays away, until a save is damaged again" {
  set_time_limit(120s)
  area = each(TabStorageArea.local, TabStorageArea.unsent)
  tab = open_page()
  expect not tab.is_visible(css(".damage"))
  tab.store(area, "sketch", empty_stroke, is_heard: false)
  for _ in 0..2 { tab.reload() }
  other = open_page()
  other.click("Dismiss")
  expect not tab.is_visible(css(".damage"))
  tab.reload()
  expect not tab.is_visible(css(".damage"))
  draw(tab, [(480.0, 320.0)])
  for text in [empty_stroke, "worse"] { tab.store(:unsent, "sketch", text) }
  for place in ["first", "last"] {
    tab.click(css(".damage:{place}-of-type button", showing: "Download"))
  }

  expect tab.downloads().map(file => file.text()) == [empty_stroke, "worse"]
}

test "a large damaged save leaves room to go on drawing" {
  set_time_limit(120s)
  text = `{"x":123,"y":456},`.repeat(100_000)
  tab = open_page()
  tab.store(:unsent, "sketch", text)
  draw(tab, [(480.0, 320.0)])
  tab.reload()
  expect saved(tab) == samples.example().plus(stroke(:ridge, [(480, 320)]))
  tab.click("Download the damaged text")
  expect tab.downloads()[0].text() == text
}

test "damage is reported and offered even if the browser has no room to note it" {
  set_time_limit(120s)
  tab = open_page()
  tab.store(:unsent, "sketch", empty_stroke, is_heard: false)
  tab.set_storage_full(true)
  draw(tab, [(480.0, 320.0)])
  tab.click("Download the damaged text")
  expect tab.downloads()[0].text() == empty_stroke
  tab.click(css(".damage button", text: "Dismiss"))
  expect not tab.is_visible(css(".damage"))
}
