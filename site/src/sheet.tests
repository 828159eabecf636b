import math

test "each cell is found at its own middle" {
  for cell in 0..Cell(cell_count) { expect cell_at(center(cell)) == cell }
}

test "a point is never far from the middle of its cell" (x: u16, y: u16) {
  point = vec2(F64(x % 9601) / 10.0, F64(y % 6401) / 10.0)
  expect distance(center(cell_at(point)), point) < 0.58 * spacing
}

test "the cells that water treats as neighbors are side by side on the sheet" {
  cell = cell_at(vec2(300.0, each(200.0, 203.0)))
  other = cell + Cell(each(1, stride, stride + 1))
  expect distance(center(cell), center(other)).is_near(spacing, 1e-9)
}

test "the edge is just the cells that lack a neighbor in some direction" {
  for cell in 0..Cell(cell_count) {
    around =
      List.filled_by(6, sixth => center(cell) + toward(math.tau * F64(sixth) / 6.0) * spacing)
    expect is_on_edge(cell) == around.any(point => distance(center(cell_at(point)), point) > 0.001)
  }
}

test "the cells within a circle are found, even where it runs off the sheet" {
  point = vec2(each(0.0, 7.0, 481.0, 960.0), each(0.0, 323.0, 633.0, 640.0))
  expect cells_within(point, 14.0) == List
    .filled_by(cell_count, at => Cell(at))
    .filter(cell => distance(center(cell), point) <= 14.0)
}
