import ../land/shape
import ../samples
import ./enclosures { cells_where }

test "each stretch runs into one that's at least as thick, or into the sea" {
  water = Drainage(shape.terrain_for(samples.example()))
  found = reaches(water, Bends.of(water), 60)
  expect found.size > 500
  for reach in found {
    if found.first_where(other => other.from == reach.to) is some(next) {
      expect next.width >= reach.width
    } else {
      expect water.is_sea(sheet.cell_at(reach.to))
    }
  }
}

test "a land cell is inked just if it drains enough, toward where it drains and by its own count" {
  water = Drainage(shape.terrain_for(samples.example()))
  bends = Bends.of(water)
  least_count = u32(each(1, 60))
  inked = cells_where(cell => not water.is_sea(cell) and water.counts[cell] >= least_count)
  found = reaches(water, bends, least_count)
  expect found.map(reach => reach.from) == inked.map(cell => bends.at(cell))
  expect found.map(reach => reach.to) == inked.map(cell => bends.at(water.trip(cell)[1]))
  expect found.map(reach => reach.width) == inked.map(cell => ink_width(water.counts[cell]))
}

test "water is drawn within a step of the cell that it's in" {
  bends = Bends.of(Drainage(shape.terrain_for(samples.example())))
  for cell in 0..Cell(sheet.cell_count) {
    expect sheet.distance(bends.at(cell), sheet.center(cell)) < sheet.spacing
  }
}

expect ink_width(20) < ink_width(200) < ink_width(2000)
