import json
import test_tabs { css }
import ../doodles { island, name }
import ../mapmaker {
  board, has_dialog, listed, new_map, open_bytes, open_with, save_picture, save_sketch, saved,
  settle,
}

with test_tabs

test "a new map can be undone" {
  set_time_limit(120s)
  tab = open_with(island([]))
  (choice, strokes, tool) = each(
    ("A blank island", 1, "Ridge"),
    ("Open sea, to draw a coast", 0, "Coast"),
    ("A surprise", 7, "Ridge"),
  )
  new_map(tab, choice)
  tab.click("Replace it")
  expect saved(tab) != island([]) and saved(tab).strokes.size == strokes
  expect tab.attribute(tool, "aria-pressed") == "true"
  tab.click("Undo")
  expect saved(tab) == island([])
}

test "a saved sketch opens again, and any other file is refused" {
  skye = Sketch { ..island([]), title: "Skye", seed: 5 }
  tab = open_with(skye)
  save_sketch(tab)
  tab.click("Rain")
  tab.click(board())
  expect tab.is_visible("Remove the raindrop")
  new_map(tab, "The example")
  expect not tab.is_visible("Remove the raindrop")
  open_bytes(tab, "other.json", `{"title":"Shopping"}`)
  expect tab.has_text(css(".toast"), "isn’t a sketch") and saved(tab) == samples.example()
  open_bytes(tab, "Skye.json", tab.downloads()[0].body)
  expect saved(tab) == skye
}

test "the picture is a large PNG that's named after the map" {
  set_time_limit(120s)
  tab = open_with(Sketch { ..island([]), title: "Skye" })
  picture = save_picture(tab)
  expect picture.name == "Skye.png" and picture.body.size > 500_000
  expect picture.body.be32(16) == 2880 and picture.body.be32(20) == 1920
}

test "a sketch that's saved before its map has appeared has its own name" {
  tab = open_with(island([]))
  new_map(tab, "The example")
  tab.click("Replace it")
  save_sketch(tab)
  settle(tab)
  expect tab.downloads()[0].name == "The Isle of Uliel.json"
}

test "a file with a bad name or pin is refused and the map stays, but one from before names opens" {
  set_time_limit(120s)
  kept = Sketch { strokes: [], names: [name(:region, "Main", 400, 600)] }
  file = json.encode(kept)
  tab = open_with(kept)
  for at, bad in [file.replace("Main", "a".repeat(41)), file.replace("600", "641")] {
    open_bytes(tab, "bad{at}.json", bad)
    expect tab.has_text(css(".toast"), "isn’t a sketch")
      and not has_dialog(tab)
      and saved(tab) == kept
  }

  open_bytes(tab, "old.json", json.encode(samples.example()).replace(`,"names":[]`, ""))
  tab.click("Replace it")
  settle(tab)
  expect tab.texts(css(".figures dd")) == ["34,439 km²", "1,515 km²", "3,048 m"]
    and listed(tab) == []
  expect tab.texts(css("tbody td:first-child, tbody th"))
    == ["Selund", "Isund", "Rosiel", "Rosora", "Wenwyn", "Roswyn", "Narin", "Kelwyn"]
}
