import ../doodles { box, cell, island }
import ../sketch { Sketch }
import ./coast { Coast }
import ./relief

fn drain(sketch: Sketch) -> Drainage { Drainage(weathered(relief.fit(sketch, Coast.of(sketch)))) }

test "a ring of ridges holds a lake, and so does water that's drawn inland" {
  water = drain(island([box(each(:ridge, :water), 400, 250, 560, 390)]))
  expect water.is_lake(cell(480.0, 320.0))
}

test "neither rain nor the deepest valley turns land into sea" {
  sketch = island(List.filled(each(0, 900), box(:valley, 150, 250, 560, 390)))
  water = drain(sketch)
  for at, steps in Coast.of(sketch).inland { expect water.is_sea(u32(at)) == (steps == 0.0) }
}
