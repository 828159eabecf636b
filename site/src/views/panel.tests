import test_tabs { BrowserTab, css, open_blank_tab }
import ../doodles { box, example_with, island, name }
import ../mapmaker { color_at, figure, open_with, settle }
import ../samples
import ../sketch { Name, Sketch }

with test_tabs

test "open sea has no land and no rivers" {
  tab = open_with(Sketch { strokes: [] })
  expect tab.texts(css(".figures dd")) == ["0 km²", "0 km²", "0 m"]
  expect tab.is_visible("No river is large enough for a name yet.")
}

// A kilometer is 2.79 units, so the island is 200.6 km by 143.3, and its lake 57.3 by 50.1.
test "Land and Under lakes give the areas that were drawn" {
  tab = open_with(island([box(:water, 400, 250, 560, 390)]))
  expect (figure(tab, "#land") - 28_740).abs() < 500
  expect (figure(tab, "#lakes") - 2_870).abs() < 290
}

test "the table has each river's name, length and basin" {
  tab = open_with(samples.example())
  expected = Atlas.of(samples.example()).auto_named.rivers.map(
    river => "{river.name} {(F64(river.course.size) * 1.07457).to_fixed(0)} {Int(river.count).with_commas()}"
  )
  expect expected.size == 8 and tab.texts(css("tbody tr")) == expected
  expect not tab.overflows_horizontally(css("aside"))
}

test "a basin is tinted like its swatch, and the choice is remembered" {
  tab = open_with(samples.example())
  expect tab.count(css(".swatch")) == 0
  tab.click("Basins")
  tab.reload()
  settle(tab)

  // This is a gentle slope beside the largest river.
  color = color_at(tab, 610.0, 366.0)
  expect (tab.attribute(css("tr:first-child .swatch"), "style") else "").contains("240, 196, 104")
  expect (color.r - 240).abs() < 25 and (color.g - 196).abs() < 25 and (color.b - 104).abs() < 25
}

test "two rivers of the table may have the same name of mine" {
  tab = open_with(example_with([name(:river, "Avon", 592, 434), name(:river, "Avon", 286, 127)]))
  expect tab.texts(css("tbody tr", showing: "Avon")) == ["Avon 178 11,831", "Avon 41 493"]
}

test "a browser that had names off shows None" {
  tab = open_blank_tab()
  tab.store(:local, "look", `{"tint":"basin","detail":1,"has_names":false}`)
  tab.visit("/")
  expect tab.texts(css(".settings [aria-pressed=true]")) == ["Basins", "None"]
}
