// A drainage basin is all the land whose rain reaches the sea through one mouth.
import ./drainage { Drainage }
import ./terrain { Cell }

// For each cell, the last land on its trip to the sea. A cell of the sea has itself.
pub fn mouths(water: Drainage) -> List<Cell> {
  claim result.size == water.size()
  claim every cell in 0..water.size() { is_settled(water, result, cell) }

  var found = List.filled(water.size(), Cell(0))
  for cell in water.routes.order {
    next = water.downstream(cell)
    found[cell] = if water.is_sea(next) { cell } else { found[next] }
  }

  found
}

spec fn is_settled(water: Drainage, found: [Cell], cell: Cell) -> Bool {
  next = water.downstream(cell)
  found[cell] == if water.is_sea(next) { cell } else { found[next] }
}

// All the land on a raindrop's trip is in the basin of the mouth that the drop leaves by.
pub proof fn rain_stays_in_its_basin(water: Drainage, start: Cell) {
  require start < water.size()

  spec trip = water.trip(start)
  claim every step in 0..trip.size - 1 { mouths(water)[trip[step]] == trip[trip.size - 2] }
}
