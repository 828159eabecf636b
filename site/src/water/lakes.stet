// Gathers the flooded cells into lakes.
import ./drainage { Drainage }
import ./terrain { Cell, Height }

pub data Lake { cells: List<Cell>, outlet: Cell, level: Height, depth: Height }

// Whether these cells are one stretch of water: each is flooded, is listed once, and touches one
// that's listed before it.
pub spec fn are_joined(water: Drainage, cells: [Cell]) -> Bool {
  (every cell in cells { cell < water.size() and water.is_lake(cell) })
    and (every later in 0..cells.size {
      every earlier in 0..later { cells[earlier] != cells[later] }
    })
    and every later in 1..cells.size {
      any earlier in 0..later { water.terrain.touches(cells[earlier], cells[later]) }
    }
}

// Whether `shore` is on the lake's rim: beside the lake, and not in it.
pub spec fn Lake.borders(self, water: Drainage, shore: Cell) -> Bool {
  shore < water.size()
    and not @cells.has(shore)
    and any cell in @cells { water.terrain.touches(cell, shore) }
}

// Whether this is one whole lake, with dry ground all round it.
pub spec fn Lake.is_whole(self, water: Drainage) -> Bool {
  @cells.size >= 1 and are_joined(water, @cells) and every shore in 0..water.size() {
    if @borders(water, shore) { not water.is_lake(shore) }
  }
}

// Whether all of its water leaves by its outlet, and that's the lowest cell of its rim.
pub spec fn Lake.spills_at_its_outlet(self, water: Drainage) -> Bool {
  @borders(water, @outlet)
    and (every cell in @cells { water.spill(cell).outlet == @outlet })
    and every shore in 0..water.size() {
      if @borders(water, shore) { water.ground(@outlet) <= water.ground(shore) }
    }
}

// Whether its surface is level with its outlet, and its depth is that of its deepest cell.
pub spec fn Lake.is_measured(self, water: Drainage) -> Bool {
  @level == water.ground(@outlet)
    and (every cell in @cells {
      water.level(cell) == @level and @level - water.ground(cell) <= @depth
    })
    and any cell in @cells { @level - water.ground(cell) == @depth }
}

pub spec fn Lake.is_true_of(self, water: Drainage) -> Bool {
  @is_whole(water) and @spills_at_its_outlet(water) and @is_measured(water)
}

// The largest comes first.
pub fn find(water: Drainage) -> List<Lake> {
  claim never panics
  claim terminates
  claim every lake in result { lake.is_true_of(water) }
  claim every at in 1..result.size { result[at - 1].cells.size >= result[at].cells.size }

  // No lake is left out, and none is found twice.
  claim every cell in 0..water.size() {
    result.count(lake => lake.cells.has(cell)) == Int(water.is_lake(cell))
  }

  var is_seen = List.filled(water.size(), false), lakes = List<Lake>()
  for cell in 0..water.size() {
    // Each search takes in a whole lake, so the next can't run into cells that were seen before.
    invariant has_whole_lakes(water, is_seen)
    invariant every other in 0..cell {
      if water.is_lake(other) { is_seen[other] }
    }

    invariant every other in 0..water.size() {
      lakes.count(lake => lake.cells.has(other)) == Int(is_seen[other])
    }

    if is_seen[cell] or not water.is_lake(cell) { continue }
    lakes.push(measure(water, explore(water, cell, edit is_seen)))
  }

  lakes.sorted_by(lake => -lake.cells.size)
}

fn measure(water: Drainage, take cells: List<Cell>) -> Lake {
  proved require cells.size >= 1 and are_joined(water, cells) and are_enclosed(water, cells)
  claim result.cells == cells
  claim result.is_whole(water)
  claim result.spills_at_its_outlet(water)
  claim result.is_measured(water)

  level = water.level(cells[0])

  // Each cell touches an earlier one, so they all have the first one's surface and outlet.
  prove every at in 0..cells.size {
    water.level(cells[at]) == level
      and water.routes.outlets[cells[at]] == water.routes.outlets[cells[0]]
  }

  spill = water.spill(cells[0])

  // The current stays in this lake, so it ends on this lake's rim.
  prove every step in 0..spill.current.size { cells.has(spill.current[step]) }
  prove every cell in cells { water.spill(cell).outlet == spill.outlet }
  bed = cells.map(it => water.ground(it)).min() else panic("a lake has a cell")
  Lake { cells, outlet: spill.outlet, level, depth: level - bed }
}

// Whether all the water that touches these cells is among them.
spec fn are_enclosed(water: Drainage, cells: [Cell]) -> Bool {
  every cell in cells {
    every other in 0..water.size() {
      if water.terrain.touches(cell, other) and water.is_lake(other) { cells.has(other) }
    }
  }
}

// Whether only flooded cells are marked, and no lake is marked in part.
spec fn has_whole_lakes(water: Drainage, is_seen: [Bool]) -> Bool {
  is_seen.size == water.size() and every cell in 0..water.size() {
    if is_seen[cell] {
      water.is_lake(cell) and every other in 0..water.size() {
        if water.terrain.touches(cell, other) and water.is_lake(other) { is_seen[other] }
      }
    }
  }
}

fn explore(water: Drainage, start: Cell, edit is_seen: List<Bool>) -> List<Cell> {
  proved require has_whole_lakes(water, is_seen)
  proved require start < water.size() and water.is_lake(start) and not is_seen[start]
  claim result.has(start) and are_joined(water, result) and are_enclosed(water, result)
  claim has_whole_lakes(water, is_seen)
  claim every cell in 0..water.size() {
    result.has(cell) == (is_seen[cell] and not old is_seen[cell])
  }

  claim every cell in 0..water.size() {
    if old is_seen[cell] { is_seen[cell] }
  }

  var cells = List<Cell>(), waiting: List<Cell> = [start]
  while waiting.pop() is some(cell) {
    invariant is_seen.size == water.size() and are_joined(water, cells)
    invariant if cells.is_empty() { waiting == [start] } else { cells[0] == start }
    invariant every other in 0..water.size() {
      cells.has(other) == (is_seen[other] and not old is_seen[other])
    }

    invariant every other in 0..water.size() {
      if old is_seen[other] { is_seen[other] }
    }

    invariant every next in waiting {
      next < water.size()
        and (next == start
          or cells.has(next)
          or any found in cells { water.terrain.touches(found, next) })
    }

    invariant every found in cells {
      every other in 0..water.size() {
        if water.terrain.touches(found, other) and water.is_lake(other) {
          is_seen[other] or waiting.has(other)
        }
      }
    }

    decreases (is_seen.count(it => not it), waiting.size)

    if is_seen[cell] or not water.is_lake(cell) { continue }
    is_seen[cell] = true
    cells.push(cell)
    waiting.extend(water.terrain.neighbors(cell))
  }

  cells
}
