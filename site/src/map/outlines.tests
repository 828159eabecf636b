import vectors { vec2 }
import ./enclosures { cells_inside, cells_where }

fn from_middle(point: Point) -> F64 { sheet.distance(point, vec2(480.0, 320.0)) }

test "a cone's contour is a circle" {
  [circle] = above(field.of(cell => 200.0 - from_middle(sheet.center(cell))), 120.0)
    else panic("expected one line")
  expect circle.size > 100 and circle.all(point => from_middle(point).is_near(80.0, 0.2))
}

test "a ring has an outer line and an inner one" {
  lines = around(cell => 50.0 < from_middle(sheet.center(cell)) < 100.0)
  expect lines.map(line => (from_middle(line[0]) / 10.0).round()) == [10.0, 5.0]
}

// The bits make a patch of eight cells by eight, with lone cells, thin necks and holes.
test "outlines enclose just the cells that they go round" (patch: [u8; 8]) {
  corner = sheet.cell_at(vec2(480.0, 320.0))
  var chosen = Set<Cell>()
  for row, bits in patch {
    for column in 0..u8(8) {
      if (bits >> column) & 1 == 1 { chosen.add(corner + Cell(row * sheet.stride) + column) }
    }
  }

  expect cells_inside(around(cell => chosen.has(cell))) == cells_where(cell => chosen.has(cell))
}

expect around(_ => false).is_empty()
