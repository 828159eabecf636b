import test_tabs { css }
import ../doodles { island }
import ../mapmaker { board, open_with, save_picture, saved, settle }

with test_tabs

test "a new map can be undone" {
  set_time_limit(120s)
  tab = open_with(island([]))
  (choice, strokes, tool) = each(
    ("A blank island", 1, "Ridge"),
    ("Open sea, to draw a coast", 0, "Coast"),
    ("A surprise", 7, "Ridge"),
  )
  tab.click("New map")
  tab.click(choice)
  tab.click("Replace it")
  expect saved(tab) != island([]) and saved(tab).strokes.size == strokes
  expect tab.attribute(tool, "aria-pressed") == "true"
  tab.click("Undo")
  expect saved(tab) == island([])
}

test "a saved sketch opens again, and any other file is refused" {
  skye = Sketch { ..island([]), title: "Skye", seed: 5 }
  tab = open_with(skye)
  tab.click("Save")
  tab.click("The sketch, to open later")
  tab.click("Rain")
  tab.click(board())
  expect tab.is_visible("Remove the raindrop")
  tab.click("New map")
  tab.click("The example")
  expect not tab.is_visible("Remove the raindrop")
  tab.add_file("other.json", "application/json", `{"title":"Shopping"}`)
  tab.type(css("input[type=file]"), "other.json")
  expect tab.has_text(css(".toast"), "isn’t a sketch") and saved(tab) == samples.example()
  tab.add_file("Skye.json", "application/json", tab.downloads()[0].body)
  tab.type(css("input[type=file]"), "Skye.json")
  expect saved(tab) == skye
}

test "the picture is a large PNG that's named after the map" {
  set_time_limit(120s)
  tab = open_with(Sketch { ..island([]), title: "Skye" })
  picture = save_picture(tab)
  expect picture.name == "Skye.png" and picture.body.size > 500_000
  expect picture.body.be32(16) == 2880 and picture.body.be32(20) == 1920
}

test "a sketch that's saved before its map has appeared has its own name" {
  tab = open_with(island([]))
  for choice in ["New map", "The example", "Replace it", "Save", "The sketch, to open later"] {
    tab.click(choice)
  }

  settle(tab)
  expect tab.downloads()[0].name == "The Isle of Uliel.json"
}
