import ../doodles { box, cell, island }
import ../sketch { Sketch }
import ./shape

fn drain(sketch: Sketch) -> Drainage { Drainage(shape.terrain_for(sketch)) }

test "a ring of ridges holds a lake, and so does water that's drawn inland" {
  water = drain(island([box(each(:ridge, :water), 400, 250, 560, 390)]))
  expect water.is_lake(cell(480.0, 320.0))
}

test "a pond that's drawn on low ground isn't drained as a puddle" {
  water = drain(island([box(:water, 230, 300, 250, 320)]))
  middle = sheet.center(cell(240.0, 310.0))
  expect lakes.find(water)
    .any(lake => lake.cells.size > 10 and sheet.distance(sheet.center(lake.outlet), middle) < 30.0)
}

test "neither rain nor the deepest valley turns land into sea" {
  sketch = island(List.filled(each(0, 900), box(:valley, 150, 250, 560, 390)))
  water = drain(sketch)
  for at, steps in Coast.of(sketch).inland { expect water.is_sea(u32(at)) == (steps == 0.0) }
}

test "ground that covered the whole sheet would lose just its edge" {
  for cell, height in terrain_of(field.flat(2.5)).heights {
    expect height == if sheet.is_on_edge(Cell(cell)) { 0 } else { 250 }
  }
}
