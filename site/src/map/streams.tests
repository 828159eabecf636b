import ../land/shape
import ../samples

test "each stretch runs into one that's at least as thick, or into the sea" {
  water = Drainage(shape.terrain_for(samples.example()))
  found = reaches(water, bends(water), 60)
  expect found.size > 500
  for reach in found {
    if found.first_where(other => other.from == reach.to) is some(next) {
      expect next.width >= reach.width
    } else {
      expect water.is_sea(sheet.cell_at(reach.to))
    }
  }
}

test "water is drawn within a step of the cell that it's in" {
  for cell, bend in bends(Drainage(shape.terrain_for(samples.example()))) {
    expect sheet.distance(bend, sheet.center(Cell(cell))) < sheet.spacing
  }
}

expect ink_width(20) < ink_width(200) < ink_width(2000)
