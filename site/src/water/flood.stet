// Finds each cell's way to the sea by imagining the sea rising over the land. The water always
// spreads from the lowest cell on its edge, so it enters each hollow over the lowest point of the
// rim, and rain can leave by the way that the flood came in. This is known as a priority flood.
//
// The flood's way over a lake follows the bed, and no drop on the finished map takes it, since
// currents.stet then sends that water straight across. The way is still what erosion cuts along to
// drain a puddle, and what a stream's ink bends toward at a shore. It also settles which cell of a
// lake each stream flows into. So changing it would change the maps that people have saved.
import ./terrain { Cell, Height, Terrain, lake_bed }

// `levels` has the height of each cell's surface, which is above its ground if it's under a lake.
// `order` has the cells as the flood reached them, and `ranks` has each cell's place in that.
// `outlets` has the first cell on each one's way to the sea that isn't under a lake.
pub data Routes {
  downstream: List<Cell>,
  levels: List<Height>,
  order: List<Cell>,
  ranks: List<u32>,
  outlets: ProofOnly<List<Cell>>,
}

pub const unreached = u32.max_value()

// A cell that the flood has reached, and has yet to spread from.
data Edge { level: Height, ground: Height, turn: u32, cell: Cell }

// A drawn lake's bed is flat. Its cells go in the order that they were reached, so that the flood
// spreads evenly from the outlet, and its way over the bed doesn't wander.
fn Routes.edge(self, terrain: Terrain, cell: Cell) -> Edge {
  (level, ground) = (@levels[cell], terrain.heights[cell])
  Edge { level, ground, turn: if ground == lake_bed { @ranks[cell] } else { 0 }, cell }
}

// Among cells at one level the deepest goes first. That floods a whole lake through one outlet,
// even if its rim has two equal gaps, and leads the flood's way along its bed.
fn is_lower(a: Edge, b: Edge) -> Bool {
  a.level < b.level
    or (a.level == b.level and (a.ground < b.ground or (a.ground == b.ground and a.turn < b.turn)))
}

pub spec fn Routes.fit(self, terrain: Terrain) -> Bool {
  size = terrain.heights.size
  @downstream.size == size
    and @levels.size == size
    and @ranks.size == size
    and @outlets.size == size
    and (every rank, cell in @order { cell < size and @ranks[cell] == rank })
}

// Whether the cell has its place in the order, and leads to a neighbor that comes before it.
pub spec fn Routes.lead_on(self, terrain: Terrain, cell: Cell) -> Bool {
  next = @downstream[cell]
  @ranks[cell] < @order.size
    and @order[@ranks[cell]] == cell
    and next < terrain.heights.size
    and if terrain.heights[cell] == 0 {
      next == cell and @levels[cell] == 0
    } else {
      terrain.touches(cell, next)
        and @ranks[next] < @ranks[cell]
        and @levels[cell] == max(terrain.heights[cell], @levels[next])
    }
}

// Whether the cell drains to a surface that's as low as any beside it.
pub spec fn Routes.lead_lowest(self, terrain: Terrain, cell: Cell) -> Bool {
  every other in 0..terrain.size() {
    if terrain.touches(cell, other) and @has_reached(other) {
      @levels[@downstream[cell]] <= @levels[other]
    }
  }
}

spec fn Routes.is_flooded(self, terrain: Terrain, cell: Cell) -> Bool {
  @has_reached(cell) and @levels[cell] > terrain.heights[cell]
}

// Whether the cell has its outlet, and if it's under a lake, shares that with the water beside it.
pub spec fn Routes.lead_out(self, terrain: Terrain, cell: Cell) -> Bool {
  if not @is_flooded(terrain, cell) { return @outlets[cell] == cell }
  @outlets[cell] == @outlets[@downstream[cell]] and every other in 0..terrain.size() {
    if terrain.touches(cell, other) and @is_flooded(terrain, other) {
      @outlets[other] == @outlets[cell]
    }
  }
}

pub fn Routes.has_reached(self, cell: Cell) -> Bool { @ranks[cell] != unreached }

pub fn flood(terrain: Terrain) -> Routes {
  claim never panics
  claim terminates
  claim result.fit(terrain)
  claim every cell in 0..terrain.size() {
    result.has_reached(cell) and result.lead_on(terrain, cell) and result.lead_lowest(terrain, cell)
  }

  claim every cell in 0..terrain.size() { result.lead_out(terrain, cell) }

  var tide = Tide.over_the_sea(terrain)
  while not tide.edges.is_empty() {
    // Each rise keeps the rules for the cells that have been reached so far.
    invariant tide.is_sound(terrain) and tide.has_one_way_in(terrain)
    invariant every cell in 0..terrain.size() { tide.remembers(terrain, cell) }
    decreases tide.work_left(terrain)

    tide.rise(terrain)
  }

  // Each cell touches the next, and the first is sea, so a flood that has stopped has reached all.
  prove every cell in 0..terrain.size() { tide.routes.has_reached(cell) }
  tide.routes
}

// A flood that's under way. `gap` is the latest dry cell that it has spread from.
data Tide {
  routes: Routes,
  edges: Heap<Edge>,
  level: Height = 0,
  gap: ProofOnly<Cell> = proof_only(0),
}

// Every cell that has been reached has its route, and no edge has been left below the tide.
spec fn Tide.is_sound(self, terrain: Terrain) -> Bool {
  @routes.fit(terrain)
    and @routes.order.size + @routes.ranks.count(rank => rank == unreached) == terrain.size()
    and is_heap(@edges.items(), is_lower)
    and (every edge in @edges.items() {
      edge.cell < terrain.size()
        and @routes.has_reached(edge.cell)
        and @level <= edge.level == @routes.levels[edge.cell]
        and edge.ground == terrain.heights[edge.cell]
    })
    and every cell in 0..terrain.size() {
      if @routes.has_reached(cell) {
        @routes.lead_on(terrain, cell)
          and @routes.lead_lowest(terrain, cell)
          and @routes.levels[@routes.downstream[cell]] <= @level
      }
    }
}

// The tide fills a lake before it spreads from any other dry cell. So every edge that's under water
// was reached through the same gap.
spec fn Tide.has_one_way_in(self, terrain: Terrain) -> Bool {
  (every edge in @edges.items() {
    if @routes.is_flooded(terrain, edge.cell) {
      edge.level == @level and @routes.outlets[edge.cell] == @gap
    }
  })
    and every cell in 0..terrain.size() {
      if @routes.has_reached(cell) { @routes.lead_out(terrain, cell) }
    }
}

// A cell that has been reached is waiting its turn, unless the flood has already surrounded it.
spec fn Tide.remembers(self, terrain: Terrain, cell: Cell) -> Bool {
  if not @routes.has_reached(cell) { return not terrain.is_sea(cell) }
  @edges.items().has(@routes.edge(terrain, cell)) or every other in 0..terrain.size() {
    if terrain.touches(cell, other) { @routes.has_reached(other) }
  }
}

spec fn Tide.work_left(self, terrain: Terrain) -> Int {
  terrain.size() - @routes.order.size + @edges.size
}

fn Tide.over_the_sea(terrain: Terrain) -> Tide {
  claim result.is_sound(terrain) and result.has_one_way_in(terrain)
  claim every cell in 0..terrain.size() { result.remembers(terrain, cell) }

  size = terrain.size()
  routes = Routes {
    downstream: List.filled(size, Cell(0)),
    levels: List.filled(size, Height(0)),
    order: [],
    ranks: List.filled(size, unreached),
    outlets: proof_only(List.filled(size, Cell(0))),
  }

  var tide = Tide { routes, edges: Heap<Edge>() }
  for cell in 0..size {
    invariant every other in 0..size {
      if other < cell { tide.remembers(terrain, other) } else { not tide.routes.has_reached(other) }
    }

    if terrain.is_sea(cell) { tide.reach(terrain, cell, cell) }
  }

  tide
}

// Spreads from the lowest edge.
fn Tide.rise(edit self, terrain: Terrain) {
  proved require @is_sound(terrain) and @has_one_way_in(terrain) and not @edges.is_empty()
  proved require every cell in 0..terrain.size() { @remembers(terrain, cell) }
  claim @is_sound(terrain) and @work_left(terrain) < old @work_left(terrain)
  claim every cell in 0..terrain.size() { @remembers(terrain, cell) }
  claim @has_one_way_in(terrain)

  lowest = @edges.pop(is_lower) else panic("the tide has an edge")
  @level = lowest.level
  @gap = proof_only(@routes.outlets[lowest.cell])
  neighbors = terrain.neighbors(lowest.cell)
  for done, cell in neighbors {
    invariant @is_sound(terrain) and @work_left(terrain) < old @work_left(terrain)
    invariant @routes.has_reached(lowest.cell) and @routes.levels[lowest.cell] == @level
    invariant every other in 0..terrain.size() {
      other == lowest.cell or @remembers(terrain, other)
    }

    invariant @has_one_way_in(terrain) and @routes.outlets[lowest.cell] == @gap
    invariant every other in neighbors[..done] { @routes.has_reached(other) }

    if not @routes.has_reached(cell) { @reach(terrain, cell, lowest.cell) }
  }
}

fn Tide.reach(edit self, terrain: Terrain, cell: Cell, from: Cell) {
  proved require @is_sound(terrain) and cell < terrain.size() and from < terrain.size()
  proved require not @routes.has_reached(cell)
  proved require if terrain.is_sea(cell) {
    from == cell and @level == 0
  } else {
    terrain.touches(cell, from) and @routes.has_reached(from) and @routes.levels[from] == @level
  }

  proved require every other in 0..terrain.size() {
    if terrain.touches(cell, other) and @routes.has_reached(other) {
      @level <= @routes.levels[other]
    }
  }

  proved require @has_one_way_in(terrain)
  proved require if not terrain.is_sea(cell) {
    @routes.outlets[from] == @gap and every other in 0..terrain.size() {
      if terrain.touches(cell, other) and @routes.is_flooded(terrain, other) {
        @routes.outlets[other] == @gap
      }
    }
  }

  claim @is_sound(terrain) and @level == old @level
  claim @has_one_way_in(terrain) and @gap == old @gap
  claim @work_left(terrain) == old @work_left(terrain)
  claim @routes.has_reached(cell) and @remembers(terrain, cell)
  claim every other in 0..terrain.size() {
    if other != cell {
      @routes.ranks[other] == old @routes.ranks[other]
        and @routes.levels[other] == old @routes.levels[other]
        and @routes.outlets[other] == old @routes.outlets[other]
        and if old @remembers(terrain, other) { @remembers(terrain, other) }
    }
  }

  ground = terrain.heights[cell]
  level = max(ground, @level)
  @routes.downstream[cell] = from
  @routes.levels[cell] = level
  @routes.ranks[cell] = u32(@routes.order.size)
  @routes.order.push(cell)
  @routes.outlets =
    proof_only(@routes.outlets.with_item_at(cell, if level > ground { @gap } else { cell }))
  @edges.push(@routes.edge(terrain, cell), is_lower)
}
