import test_tabs
import vectors { vec2 }
import ../doodles { box, example_with, name, wide_island }
import ../mapmaker { color_at, open_with }
import ../rulers { cell }
import ../samples
import ../sketch { Name }

with test_tabs

test "a river's ink is wider near its mouth than near its spring" {
  atlas = Atlas.of(samples.example())
  course = atlas.auto_named.rivers[0].course
  upstream = course.find_where(cell => atlas.water.counts[cell] < 300) else panic("no brook")
  tab = open_with(samples.example())
  tab.click("None")
  for (step, is_wide) in [(8, true), (upstream, false)] {
    along =
      (atlas.bends.at(course[step + 1]) - atlas.bends.at(course[step - 1])).normalize_or_zero()
    bank = atlas.bends.at(course[step]) + along.perpendicular() * 1.7
    expect (color_at(tab, bank.x, bank.y).r == 0x33) == is_wide
  }
}

test "a great river leaves no blot on a headland that it rounds in a lake" {
  set_time_limit(120s)
  sketch = wide_island([box(:water, 130, 100, 830, 540), box(:coast, 250, 80, 270, 470)])
  water = Atlas.of(sketch).water
  beside = water.trip(cell(700.0, 300.0))
    .filter(
      cell => water.is_lake(cell) and water.counts[cell] > 20_000 and sheet.center(cell).y > 440.0
    )
    .flat_map(cell => water.terrain.neighbors(cell).filter(other => not water.is_lake(other)))
  expect beside.size >= 3
  tab = open_with(sketch)
  for point in beside.map(sheet.center) { expect color_at(tab, point.x, point.y).r > 0x60 }
}

test "the Streams slider inks smaller streams, or leaves them out" {
  atlas = Atlas.of(samples.example())
  brook = atlas.auto_named.rivers[2].course.first_where(cell => atlas.water.counts[cell] < 120)
    else panic("no brook")
  point = atlas.bends.at(brook)
  tab = open_with(samples.example())
  tab.type("Streams", "0")
  dry = color_at(tab, point.x, point.y)
  tab.type("Streams", "4")
  expect color_at(tab, point.x, point.y).r < dry.r - 30
}

test "a river that I've named is inked with the fewest streams" {
  set_time_limit(120s)
  atlas = Atlas.of(samples.example())
  point = atlas.bends.at(atlas.nearest(:river, vec2(814.0, 439.0))?.spot else panic("no brook"))
  names = each(List<Name>(), [name(:river, "Rill", 814, 439)])
  tab = open_with(example_with(names))
  tab.type("Streams", "0")
  expect (color_at(tab, point.x, point.y).r < 130) == not names.is_empty()
}

test "Basins draws a dark line along a divide, and Height doesn't" {
  set_time_limit(120s)
  line = Atlas.of(samples.example()).divides.max_by(it => it.size) else panic("no divide")
  points = line.filter(point => point.x < 450.0 and 330.0 < point.y < 440.0)[..12]
  tab = open_with(samples.example())
  for (tint, is_drawn) in [("Height", false), ("Basins", true)] {
    tab.click(tint)
    expect (points.sum(point => color_at(tab, point.x, point.y).r) / 12 < 185) == is_drawn
  }
}
