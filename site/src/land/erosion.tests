import vectors { vec2 }
import ../doodles { box, island, stroke }
import ../rulers { cell }
import ../samples
import ../sketch { Sketch, Stroke }
import ./relief
import ./shape

fn drain(sketch: Sketch) -> Drainage { Drainage(shape.terrain_for(sketch)) }

test "a ring of ridges holds a lake, and so does water that's drawn inland" {
  water = drain(island([box(each(:ridge, :water), 400, 250, 560, 390)]))
  expect water.is_lake(cell(480.0, 320.0))
}

test "a lake that's drawn wide, or over a mountain, has water in its middle" {
  range = List.filled(3, stroke(:ridge, [(300, 320), (660, 320)]))
  strokes: List<Stroke> =
    each([box(:water, 220, 140, 740, 500)], range + [box(:water, 400, 250, 560, 390)])
  expect drain(island(strokes)).is_lake(cell(480.0, 320.0))
}

// This is the flood's way, and map/bearings.tests has the finished map's.
// The shortest way over a honeycomb is at most 2 / √3 times a straight line.
test "while the ground is being worn, water crosses a drawn lake's bed without wandering" {
  spill = drain(island([box(:water, 220, 140, 740, 500)])).spill(cell(480.0, 320.0))
  straight = sheet.distance(vec2(480.0, 320.0), sheet.center(spill.outlet)) / sheet.spacing
  expect F64(spill.current.size) < 1.16 * straight + 3.0
}

test "a pond that's drawn on low ground isn't drained as a puddle" {
  water = drain(island([box(:water, 230, 300, 250, 320)]))
  middle = sheet.center(cell(240.0, 310.0))
  expect lakes.find(water)
    .any(lake => lake.cells.size > 10 and sheet.distance(sheet.center(lake.outlet), middle) < 30.0)
}

test "a hollow that wasn't drawn keeps its lake only if it's both large and deep" {
  (radius, depth, is_kept) = each((40.0, 200.0, true), (40.0, 20.0, false), (5.0, 200.0, false))
  coast = Coast.of(island([]))
  plateau = field.of(at => {
    if coast.inland[at] == 0.0 { return 0.0 }
    if sheet.distance(sheet.center(at), vec2(480.0, 320.0)) < radius {
      210.0 - depth
    } else {
      210.0
    }
  })

  expect Drainage(weathered(plateau, coast)).is_lake(cell(480.0, 320.0)) == is_kept
}

test "rain raises no ground, and wears more from rivers' beds than from the land between" {
  sketch = samples.example()
  coast = Coast.of(sketch)
  before = relief.fit(sketch, coast)
  water = Drainage(weathered(before, coast))
  var beds = List<F64>(), between = List<F64>()
  for at in 0..water.size() {
    if water.is_sea(at) { continue }
    after = meters(water.ground(at))
    expect after <= before[at] + 0.01
    if water.counts[at] >= 100 { beds.push(1.0 - after / before[at]) }
    if water.counts[at] == 1 { between.push(1.0 - after / before[at]) }
  }

  // A typical bed loses 15% of its height, and the land between slumps by 4%.
  expect beds.sorted()[beds.size / 2] / 2.0 > between.sorted()[between.size / 2] > 0.01
}

test "neither rain nor the deepest valley turns land into sea" {
  sketch = island(List.filled(each(0, 900), box(:valley, 150, 250, 560, 390)))
  water = drain(sketch)
  for at, steps in Coast.of(sketch).inland { expect water.is_sea(u32(at)) == (steps == 0.0) }
}

test "ground that covered the whole sheet would lose just its edge" {
  for cell, height in terrain_of(field.flat(2.5), Plan.of(field.flat(1.0))).heights {
    expect height == if sheet.is_on_edge(Cell(cell)) { 0 } else { 250 }
  }
}
