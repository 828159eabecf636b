import vectors { vec2 }
import ../doodles { box, island, lake_district, stroke }
import ../land/shape
import ../rulers { cell }
import ../samples
import ../sketch { Sketch }

fn named_in(sketch: Sketch) -> AutoNamed {
  named_on(Drainage(shape.terrain_for(sketch)), sketch.seed)
}

fn named_on(water: Drainage, seed: u32) -> AutoNamed {
  AutoNamed.of(water, Rivers.of(water), lakes.find(water), seed)
}

expect named_in(Sketch { strokes: [] }) is AutoNamed { rivers: [], lakes: [], peaks: [], .. }

test "the named rivers are those that the most raindrops leave by" {
  water = Drainage(shape.terrain_for(samples.example()))
  var drops = Map<Cell, u32>()
  for start in 0..water.size() {
    if water.trip(start) is [.., mouth, _] { drops.get_or_insert(mouth, 0) += 1 }
  }

  rivers = named_on(water, 0).rivers
  expect rivers.map(river => river.count) == drops.values().sorted().reversed()[..8]
  for river in rivers {
    expect drops.get(river.mouth) == river.count
    expect water.trip(river.course[river.course.size - 1]).reversed()[1..] == river.course
  }
}

test "each mountain has one peak, and the one that was tapped more is higher" {
  taps = List.filled(3, stroke(:ridge, [(300, 300)])) + List.filled(6, stroke(:ridge, [(650, 300)]))
  [higher, lower] = named_in(island(taps)).peaks else panic("expected two peaks")
  expect sheet.distance(sheet.center(higher.cell), vec2(650.0, 300.0)) < 10.0
  expect sheet.distance(sheet.center(lower.cell), vec2(300.0, 300.0)) < 10.0
}

test "a peak's height is that of its own ground, and the first is the highest on the map" {
  terrain = shape.terrain_for(samples.example())
  peaks = named_on(Drainage(terrain), 0).peaks
  expect terrain.heights[peaks[0].cell] == terrain.heights.max()
  for peak in peaks {
    expect peak.meters == (terrain.heights[peak.cell] + 50) / 100
  }
}

test "the twelve largest lakes are named" {
  water = Drainage(shape.terrain_for(lake_district()))
  found = lakes.find(water)
  expect found[12].cells.size >= 30
  expect named_on(water, 0).lakes.map(named => named.lake) == found[..12]
}

test "a lake keeps its name when something is drawn far away" {
  sketch = island([box(:ridge, 240, 240, 400, 400)])
  (before, after) =
    (named_in(sketch), named_in(sketch.plus(stroke(:ridge, [(700, 200), (700, 400)]))))
  expect before.lakes[0].lake.cells.has(cell(310.0, 320.0))
  expect before.lakes[0].name == after.lakes[0].name
}
