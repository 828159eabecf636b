// Where the water goes on a terrain. The brief's three rules are the claims in this file.
import ./counts { count_drained, inflow }
import ./flood { Routes, flood }
import ./terrain { Cell, Height, Terrain }

pub type Drainage {
  pub readonly terrain: Terrain,
  pub readonly routes: Routes,
  pub readonly counts: List<u32>,
}
  claim @routes.fit(@terrain) and @counts.size == @terrain.size()
  // Each land cell drains to its lowest neighbor, which comes before it in the order.
  claim every cell in 0..@terrain.size() {
    @routes.has_reached(cell)
      and @routes.lead_on(@terrain, cell)
      and @routes.lead_lowest(@terrain, cell)
  }
  // Flooded cells that touch have the same outlet.
  claim every cell in 0..@terrain.size() { @routes.lead_out(@terrain, cell) }
  // A cell's count is its own cell, plus the counts of everything that flows into it.
  claim every cell in 0..@terrain.size() { @counts[cell] == 1 + inflow(@routes, @counts, cell) }

// Over a lake this takes the flood's way, along the bed. `Currents.steered` makes the finished
// map's drainage from it, which goes straight across.
pub fn Drainage.new(take terrain: Terrain) -> Drainage {
  claim result.terrain == terrain

  routes = flood(terrain)
  Drainage.along(terrain, routes)
}

pub fn Drainage.along(take terrain: Terrain, take routes: Routes) -> Drainage {
  proved require routes.fit(terrain) and every cell in 0..terrain.size() {
    routes.has_reached(cell)
      and routes.lead_on(terrain, cell)
      and routes.lead_lowest(terrain, cell)
      and routes.lead_out(terrain, cell)
  }

  claim result.terrain == terrain and result.routes == routes

  Drainage { counts: count_drained(terrain, routes), terrain, routes }
}

pub fn Drainage.size(self) -> Cell { @terrain.size() }

pub fn Drainage.is_sea(self, cell: Cell) -> Bool { @terrain.is_sea(cell) }

pub fn Drainage.ground(self, cell: Cell) -> Height { @terrain.heights[cell] }

// The height of the ground, or of the lake that covers it.
pub fn Drainage.level(self, cell: Cell) -> Height { @routes.levels[cell] }

pub fn Drainage.is_lake(self, cell: Cell) -> Bool { @level(cell) > @ground(cell) }

pub fn Drainage.is_dry(self, cell: Cell) -> Bool { not @is_sea(cell) and not @is_lake(cell) }

// The sea drains to itself.
pub fn Drainage.downstream(self, cell: Cell) -> Cell { @routes.downstream[cell] }

// The cells that a raindrop passes through, from where it lands to the first cell of the sea.
pub fn Drainage.trip(self, start: Cell) -> List<Cell> {
  require start < @size()
  claim never panics
  claim terminates
  claim result.size >= 1 and result[0] == start and every cell in result { cell < @size() }
  claim every step, cell in result { @is_sea(cell) == (step == result.size - 1) }

  // Each step is to a neighbor, and none is uphill.
  claim every step in 1..result.size { @flows(result[step - 1], result[step]) }

  // There are no loops.
  claim every later in 0..result.size {
    every earlier in 0..later { result[earlier] != result[later] }
  }

  var cells: List<Cell> = [start], here = start
  while not @is_sea(here) {
    invariant cells.size >= 1 and cells[0] == start and cells[cells.size - 1] == here
    invariant every step in 0..cells.size - 1 {
      not @is_sea(cells[step]) and @routes.ranks[cells[step]] > @routes.ranks[here]
    }

    // The list stays small, so a claim that calls this knows that it returns.
    invariant cells.size + @routes.ranks[here] <= @routes.ranks[start] + 1
    decreases @routes.ranks[here]

    here = @downstream(here)
    cells.push(here)
  }

  cells
}

pub spec fn Drainage.flows(self, from: Cell, to: Cell) -> Bool {
  to == @downstream(from) and @terrain.touches(from, to) and @level(to) <= @level(from)
}

// Whether a boat could follow these cells, each of which is under a lake and touches the next.
pub spec fn Drainage.is_voyage(self, cells: [Cell]) -> Bool {
  cells.size >= 1
    and (every cell in cells { cell < @size() and @is_lake(cell) })
    and every step in 1..cells.size { @terrain.touches(cells[step - 1], cells[step]) }
}

// Whether a boat could land on `shore` after this voyage. A lake's rim is all such cells.
pub spec fn Drainage.lands_on(self, voyage: [Cell], shore: Cell) -> Bool {
  @is_voyage(voyage)
    and shore < @size()
    and not @is_lake(shore)
    and @terrain.touches(voyage[voyage.size - 1], shore)
}

// This drainage's way over a lake, and the cell of the rim that it spills over.
pub data Spill { current: List<Cell>, outlet: Cell }

pub fn Drainage.spill(self, start: Cell) -> Spill {
  require start < @size() and @is_lake(start)
  claim never panics
  claim terminates
  claim @lands_on(result.current, result.outlet) and result.current[0] == start
  claim every step, cell in result.current {
    @downstream(cell) == (result.current.get(step + 1) else result.outlet)
  }

  // The lake is full to the brim.
  claim @ground(result.outlet) == @level(start)
  claim result.outlet == @routes.outlets[start]

  var current: List<Cell> = [start], next = @downstream(start)
  while @is_lake(next) {
    // The current stays level, so the first dry cell that it meets is as high as the lake.
    invariant @level(next) == @level(start)
    invariant @routes.outlets[next] == @routes.outlets[start]

    // The list stays small, so a claim that calls this knows that it returns.
    invariant current.size + @routes.ranks[next] <= @routes.ranks[start]
    decreases @routes.ranks[next]

    current.push(next)
    next = @downstream(next)
  }

  Spill { current, outlet: next }
}

// Wherever a boat could land on a lake's rim, the ground is at least as high as at the outlet.
pub proof fn spills_at_the_lowest_point(water: Drainage, voyage: [Cell], shore: Cell) {
  require water.lands_on(voyage, shore)
  claim water.ground(water.spill(voyage[0]).outlet) <= water.ground(shore)

  // A lake's surface is flat.
  prove every step in 0..voyage.size { water.level(voyage[step]) == water.level(voyage[0]) }
}

// Wherever a boat could go on a lake, the water there leaves over the same cell of the rim, even if
// the rim has other gaps that are just as low.
pub proof fn has_one_outlet(water: Drainage, voyage: [Cell]) {
  require water.is_voyage(voyage)
  claim every cell in voyage { water.spill(cell).outlet == water.spill(voyage[0]).outlet }
}
