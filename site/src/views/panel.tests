import test_tabs { BrowserTab, css, open_blank_tab }
import vectors { vec2 }
import ../doodles { box, example_with, island, name, stroke, wide_island }
import ../mapmaker { color_at, draw, open_with, saved, settle }
import ../rulers { cell }
import ../samples
import ../sketch { Name, Sketch }

with test_tabs

fn figure(tab: BrowserTab, selector: Str) -> Int {
  tab.texts(css(selector))[0].cut(' ').0.replace(",", "").to_int() else panic("not a number")
}

test "open sea has no land and no rivers" {
  tab = open_with(Sketch { strokes: [] })
  expect tab.texts(css(".figures dd")) == ["0 km²", "0 km²", "0 m"]
  expect tab.is_visible("No river is large enough for a name yet.")
}

// A kilometer is 2.79 units, so the island is 200.6 km by 143.3, and its lake 57.3 by 50.1.
test "the areas are those of what was drawn" {
  tab = open_with(island([box(:water, 400, 250, 560, 390)]))
  expect (figure(tab, "#land") - 28_740).abs() < 500
  expect (figure(tab, "#lakes") - 2_870).abs() < 290
}

test "going over a ridge again raises the highest point" {
  set_time_limit(120s)
  tab = open_with(island([]))
  for _ in 0..3 {
    before = figure(tab, "#highest")
    draw(tab, [(300.0, 320.0), (660.0, 320.0)])
    expect before + 500 < figure(tab, "#highest") < before + 1600
  }
}

test "a ridge rises over old valleys, and Erase, Undo and a reload agree on how far" {
  set_time_limit(120s)
  tab = open_with(wide_island(List.filled(3, stroke(:valley, [(380, 320), (580, 320)]))))
  var heights = List<Int>()
  for _ in 0..2 {
    draw(tab, [(380.0, 320.0), (580.0, 320.0)])
    heights.push(figure(tab, "#highest"))
  }

  expect 1000 < heights[0] < 2000 < heights[1]
  tab.click("Erase")
  draw(tab, [(480.0, 320.0)])
  expect figure(tab, "#highest") == heights[0]
  tab.click("Undo")
  tab.reload()
  settle(tab)
  expect figure(tab, "#highest") == heights[1]
}

test "the table has each river's name, length and basin" {
  tab = open_with(samples.example())
  expected = Atlas.of(samples.example()).auto_named.rivers.map(
    river => "{river.name} {(F64(river.course.size) * 1.07457).to_fixed(0)} {Int(river.count).with_commas()}"
  )
  expect expected.size == 8 and tab.texts(css("tbody tr")) == expected
  expect not tab.overflows_horizontally(css("aside"))
}

test "a basin is tinted like its swatch, and the choice is remembered" {
  tab = open_with(samples.example())
  expect tab.count(css(".swatch")) == 0
  tab.click("Basins")
  tab.reload()
  settle(tab)

  // This is a gentle slope beside the largest river.
  color = color_at(tab, 610.0, 366.0)
  expect (tab.attribute(css("tr:first-child .swatch"), "style") else "").contains("240, 196, 104")
  expect (color.r - 240).abs() < 25 and (color.g - 196).abs() < 25 and (color.b - 104).abs() < 25
}

test "a river's ink is wider near its mouth than near its spring" {
  atlas = Atlas.of(samples.example())
  course = atlas.auto_named.rivers[0].course
  upstream = course.find_where(cell => atlas.water.counts[cell] < 300) else panic("no brook")
  tab = open_with(samples.example())
  tab.click("None")
  for (step, is_wide) in [(8, true), (upstream, false)] {
    along =
      (atlas.bends.at(course[step + 1]) - atlas.bends.at(course[step - 1])).normalize_or_zero()
    bank = atlas.bends.at(course[step]) + along.perpendicular() * 1.7
    expect (color_at(tab, bank.x, bank.y).r == 0x33) == is_wide
  }
}

test "a great river leaves no blot on a headland that it rounds in a lake" {
  set_time_limit(120s)
  sketch = wide_island([box(:water, 130, 100, 830, 540), box(:coast, 250, 80, 270, 470)])
  water = Atlas.of(sketch).water
  beside = water.trip(cell(700.0, 300.0))
    .filter(
      cell => water.is_lake(cell) and water.counts[cell] > 20_000 and sheet.center(cell).y > 440.0
    )
    .flat_map(cell => water.terrain.neighbors(cell).filter(other => not water.is_lake(other)))
  expect beside.size >= 3
  tab = open_with(sketch)
  for point in beside.map(sheet.center) { expect color_at(tab, point.x, point.y).r > 0x60 }
}

test "the slider inks smaller streams, or leaves them out" {
  atlas = Atlas.of(samples.example())
  brook = atlas.auto_named.rivers[2].course.first_where(cell => atlas.water.counts[cell] < 120)
    else panic("no brook")
  point = atlas.bends.at(brook)
  tab = open_with(samples.example())
  tab.type("Streams", "0")
  dry = color_at(tab, point.x, point.y)
  tab.type("Streams", "4")
  expect color_at(tab, point.x, point.y).r < dry.r - 30
}

test "a title is typed as one step, even if a stroke begins before the field is left" {
  set_time_limit(120s)
  tab = open_with(island([]))
  tab.type("Title", "Skye")
  draw(tab, [(300.0, 320.0), (400.0, 320.0)])
  expect saved(tab).title == "Skye" and saved(tab).strokes.size == 2
  tab.click("Undo")
  expect tab.value("Title") == "Skye"
  tab.click("Undo")
  expect tab.value("Title") == "" and tab.is_disabled("Undo")
}

test "the highest peak is marked until names are turned off" {
  top = sheet.center(Atlas.of(samples.example()).auto_named.peaks[0].cell)
  tab = open_with(samples.example())
  expect color_at(tab, top.x, top.y).r == 0x3d
  tab.click("None")
  expect color_at(tab, top.x, top.y).r > 150
}

// Fifty kilometers are 139.6 units, and the bar begins at 38.
test "the scale bar is as long as it says" {
  tab = open_with(Sketch { strokes: [] })
  expect color_at(tab, 176.0, 594.0).r == 0x3d and color_at(tab, 180.0, 594.0).r > 120
}

test "two rivers of the table may have the same name of mine" {
  tab = open_with(example_with([name(:river, "Avon", 592, 434), name(:river, "Avon", 286, 127)]))
  expect tab.texts(css("tbody tr", showing: "Avon")) == ["Avon 178 11,831", "Avon 41 493"]
}

test "a river that I've named is inked with the fewest streams" {
  set_time_limit(120s)
  atlas = Atlas.of(samples.example())
  point = atlas.bends.at(atlas.nearest(:river, vec2(814.0, 439.0))?.spot else panic("no brook"))
  names = each(List<Name>(), [name(:river, "Rill", 814, 439)])
  tab = open_with(example_with(names))
  tab.type("Streams", "0")
  expect (color_at(tab, point.x, point.y).r < 130) == not names.is_empty()
}

test "Mine hides the made-up marks, None hides towns too, and the choice is remembered" {
  set_time_limit(120s)
  top = sheet.center(Atlas.of(samples.example()).auto_named.peaks[0].cell)
  tab = open_with(example_with([name(:town, "Ford", 560, 410)]))
  for (choice, has_peak, has_town) in [
    ("None", false, false), ("All", true, true), ("Mine", false, true),
  ] {
    tab.click(choice)
    expect (color_at(tab, top.x, top.y).r == 0x3d) == has_peak
    expect (color_at(tab, 560.0, 410.0).r == 0x3d) == has_town
  }

  tab.reload()
  expect tab.texts(css(".settings [aria-pressed=true]")) == ["Height", "Mine"]
}

test "a browser that had names off shows None" {
  tab = open_blank_tab()
  tab.store(:local, "look", `{"tint":"basin","detail":1,"has_names":false}`)
  tab.visit("/")
  expect tab.texts(css(".settings [aria-pressed=true]")) == ["Basins", "None"]
}

test "Basins draws a dark line along a divide, and Height doesn't" {
  set_time_limit(120s)
  line = Atlas.of(samples.example()).divides.max_by(it => it.size) else panic("no divide")
  points = line.filter(point => point.x < 450.0 and 330.0 < point.y < 440.0)[..12]
  tab = open_with(samples.example())
  for (tint, is_drawn) in [("Height", false), ("Basins", true)] {
    tab.click(tint)
    expect (points.sum(point => color_at(tab, point.x, point.y).r) / 12 < 185) == is_drawn
  }
}
