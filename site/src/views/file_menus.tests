import test_tabs { css }
import ../doodles { island }
import ../mapmaker {
  board, new_map, open_bytes, open_with, save_picture, save_sketch, saved, settle,
}

with test_tabs

test "a new map can be undone" {
  set_time_limit(120s)
  tab = open_with(island([]))
  (choice, strokes, tool) = each(
    ("A blank island", 1, "Ridge"),
    ("Open sea, to draw a coast", 0, "Coast"),
    ("A surprise", 7, "Ridge"),
  )
  new_map(tab, choice)
  tab.click("Replace it")
  expect saved(tab) != island([]) and saved(tab).strokes.size == strokes
  expect tab.attribute(tool, "aria-pressed") == "true"
  tab.click("Undo")
  expect saved(tab) == island([])
}

test "a saved sketch opens again, and any other file is refused" {
  skye = Sketch { ..island([]), title: "Skye", seed: 5 }
  tab = open_with(skye)
  save_sketch(tab)
  tab.click("Rain")
  tab.click(board())
  expect tab.is_visible("Remove the raindrop")
  new_map(tab, "The example")
  expect not tab.is_visible("Remove the raindrop")
  open_bytes(tab, "other.json", `{"title":"Shopping"}`)
  expect tab.has_text(css(".toast"), "isn’t a sketch") and saved(tab) == samples.example()
  open_bytes(tab, "Skye.json", tab.downloads()[0].body)
  expect saved(tab) == skye
}

test "the picture is a large PNG that's named after the map" {
  set_time_limit(120s)
  tab = open_with(Sketch { ..island([]), title: "Skye" })
  picture = save_picture(tab)
  expect picture.name == "Skye.png" and picture.body.size > 500_000
  expect picture.body.be32(16) == 2880 and picture.body.be32(20) == 1920
}

test "a sketch that's saved before its map has appeared has its own name" {
  tab = open_with(island([]))
  new_map(tab, "The example")
  tab.click("Replace it")
  save_sketch(tab)
  settle(tab)
  expect tab.downloads()[0].name == "The Isle of Uliel.json"
}
