import random

// A cell at a time, along each axis and back.
fn slowly_blurred(take values: Field, reach: F64) -> Field {
  carried = reach / (reach + 1.5)
  for step in axes {
    pairs = List
      .filled_by(sheet.cell_count - step, at => (Cell(at), Cell(at) + step))
      .filter(((a, b)) => sheet.distance(sheet.center(a), sheet.center(b)) < 1.01 * sheet.spacing)
    for (a, b) in pairs { values[b] += carried * (values[a] - values[b]) }
    for (a, b) in reverse pairs { values[a] += carried * (values[b] - values[a]) }
  }

  values
}

test "a blur is exactly the plain one, whether or not most rows are blank" {
  (drops, reach) = (each(3, 200_000), each(0.6, 20.0))
  var dice = random.new(drops), values = flat(0.0)
  for _ in 0..drops { values[dice.below(sheet.cell_count)] = dice.float() - 0.5 }
  expect blurred(values, reach) == slowly_blurred(values, reach)
}
