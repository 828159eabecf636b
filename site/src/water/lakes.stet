// Gathers the flooded cells into lakes.
import ./drainage { Drainage }
import ./terrain { Cell, Height }

pub data Lake { cells: List<Cell>, outlet: Cell, level: Height, depth: Height }

// The largest comes first.
pub fn find(water: Drainage) -> List<Lake> {
  var is_seen = List.filled(water.size(), false), lakes = List<Lake>()
  for cell in 0..water.size() {
    if is_seen[cell] or not water.is_lake(cell) { continue }
    cells = explore(water, cell, edit is_seen)
    level = water.level(cell)
    bed = cells.map(it => water.ground(it)).min() else panic("a lake has a cell")
    lakes.push(Lake { cells, outlet: water.spill(cell).outlet, level, depth: level - bed })
  }

  lakes.sorted_by(lake => -lake.cells.size)
}

fn explore(water: Drainage, start: Cell, edit is_seen: List<Bool>) -> List<Cell> {
  var cells = List<Cell>(), waiting: List<Cell> = [start]
  while waiting.pop() is some(cell) {
    if is_seen[cell] or not water.is_lake(cell) { continue }
    is_seen[cell] = true
    cells.push(cell)
    waiting.extend(water.terrain.neighbors(cell))
  }

  cells
}
