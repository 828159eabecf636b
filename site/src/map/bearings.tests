import ../doodles { basin, cell, kilometers_off }

const outlet: Cell = cell(600.0, 322.0)

// A dog's leg would be up to 28 km off.
test "on the widest lake, water keeps to the cells along a straight line, at any angle" {
  water = basin(outlet, point => 10.0 < point.x < 599.0 and 10.0 < point.y < 630.0).water
  starts = water.routes.order.filter(at => water.is_lake(at) and at % 23 == 0)
  expect starts.size > 1000
  for start in starts {
    current = water.spill(start).current
    expect current.all(at => kilometers_off(center(at), center(start), center(outlet)) < 3.0)
  }
}
