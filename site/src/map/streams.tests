import ../land/shape
import ../samples

test "each stretch runs into one that's at least as thick, or into the sea" {
  water = Drainage(shape.terrain_for(samples.example()))
  found = reaches(water, Bends.of(water), 60)
  expect found.size > 500
  for reach in found {
    if found.first_where(other => other.from == reach.to) is some(next) {
      expect next.width >= reach.width
    } else {
      expect water.is_sea(sheet.cell_at(reach.to))
    }
  }
}

test "water is drawn within a step of the cell that it's in" {
  bends = Bends.of(Drainage(shape.terrain_for(samples.example())))
  for cell in 0..Cell(sheet.cell_count) {
    expect sheet.distance(bends.at(cell), sheet.center(cell)) < sheet.spacing
  }
}

expect ink_width(20) < ink_width(200) < ink_width(2000)
