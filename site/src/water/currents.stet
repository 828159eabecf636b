// Sends the water on each lake to its outlet in as few steps as the shores allow. The flood leads
// it along the bed, which suits a stream that's wearing the ground down, but wanders on flat water.
import ./drainage { Drainage }
import ./flood { Routes, unreached }
import ./terrain { Cell }

// `steps` has how far each cell is from its lake's outlet, and 0 for one that isn't under a lake.
pub data Currents { routes: Routes, steps: List<u32> }

// Goes through the land in the flood's order, and spreads over each lake from its outlet.
pub fn Currents.of(water: Drainage) -> Currents {
  outlets = outlets_of(water)
  routes = Routes { ..water.routes, order: [], ranks: List.filled(water.size(), unreached) }
  var currents = Currents { routes, steps: List.filled(water.size(), u32(0)) }
  for cell in water.routes.order {
    if not water.is_lake(cell) {
      currents.reach(cell, water.downstream(cell), 0)
    } else if not currents.routes.has_reached(cell) {
      currents.fill(water, outlets, outlets[cell])
    }
  }

  currents
}

fn outlets_of(water: Drainage) -> List<Cell> {
  var outlets = List.filled(water.size(), Cell(0))
  for cell in water.routes.order {
    outlets[cell] = if water.is_lake(cell) { outlets[water.downstream(cell)] } else { cell }
  }

  outlets
}

// Reaches all the water that spills over this outlet, nearest first.
fn Currents.fill(edit self, water: Drainage, outlets: [Cell], outlet: Cell) {
  var rank = @routes.order.size
  @spread(water, outlets, outlet)
  while rank < @routes.order.size {
    @spread(water, outlets, @routes.order[rank])
    rank += 1
  }
}

fn Currents.spread(edit self, water: Drainage, outlets: [Cell], from: Cell) {
  for cell in water.terrain.neighbors(from) {
    if outlets[cell] == outlets[from] and not @routes.has_reached(cell) {
      @reach(cell, from, @steps[from] + 1)
    }
  }
}

fn Currents.reach(edit self, cell: Cell, from: Cell, steps: u32) {
  @routes.downstream[cell] = from
  @routes.ranks[cell] = u32(@routes.order.size)
  @routes.order.push(cell)
  @steps[cell] = steps
}

// Whether water on a lake could go this way, and lose no step by it.
pub fn Currents.can_step(self, water: Drainage, cell: Cell, next: Cell) -> Bool {
  next == @routes.downstream[cell]
    or (water.is_lake(next)
      and @steps[next] + 1 == @steps[cell]
      and @routes.ranks[next] < @routes.ranks[cell])
}

// Each cell of a lake flows to the neighbor that's wished for it, if that way is as short as any.
pub fn Currents.steered(self, water: Drainage, wishes: [Cell]) -> Drainage {
  var routes = copy @routes
  for cell in 0..water.size() {
    if not water.is_lake(cell) { continue }
    wish = wishes[cell]
    if water.terrain.neighbors(cell).has(wish) and @can_step(water, cell, wish) {
      routes.downstream[cell] = wish
    }
  }

  Drainage.along(water.terrain, routes)
}
