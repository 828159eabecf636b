// Sends the water on each lake to its outlet in as few steps as the shores allow. This is the
// finished map's way, which drops, rivers and their figures all take. The flood leads water along
// the bed, which suits a stream that's wearing the ground down, but wanders on flat water.
import ./drainage { Drainage }
import ./flood { Routes, unreached }
import ./shortcuts
import ./terrain { Cell }

// `steps` has how far each cell is from its lake's outlet, and 0 for one that isn't under a lake.
pub data Currents { routes: Routes, steps: List<u32> }

pub spec fn Currents.are_true_of(self, water: Drainage) -> Bool {
  @fit(water) and every cell in 0..water.size() {
    @routes.has_reached(cell) and @lead_on(water, cell) and @have_spread_from(water, cell)
  }
}

spec fn Currents.fit(self, water: Drainage) -> Bool {
  @routes.fit(water.terrain)
    and @routes.levels == water.routes.levels
    and @routes.outlets == water.routes.outlets
    and @steps.size == water.size()
}

// Whether the cell leads where it did if it's dry, and a step nearer to its outlet if it isn't.
spec fn Currents.lead_on(self, water: Drainage, cell: Cell) -> Bool {
  next = @routes.downstream[cell]
  @routes.lead_on(water.terrain, cell)
    and if water.is_lake(cell) {
      water.routes.outlets[next] == water.routes.outlets[cell]
        and @steps[cell] == @steps[next] + 1
        and if water.terrain.touches(cell, water.routes.outlets[cell]) { @steps[cell] == 1 }
    } else {
      next == water.downstream(cell) and @steps[cell] == 0
    }
}

// Whether all the water beside this cell of a lake has been reached, in one more step at most.
spec fn Currents.have_spread_from(self, water: Drainage, cell: Cell) -> Bool {
  every other in 0..water.size() {
    if water.is_lake(cell) and water.is_lake(other) and water.terrain.touches(cell, other) {
      @routes.has_reached(other) and @steps[other] <= @steps[cell] + 1
    }
  }
}

// What's true all through the search.
spec fn Currents.are_sound(self, water: Drainage) -> Bool {
  @fit(water)
    and @routes.order.size + @routes.ranks.count(rank => rank == unreached) == water.size()
    and every cell in 0..water.size() {
      if @routes.has_reached(cell) { @lead_on(water, cell) }
    }
}

// Whether each cell that had been reached is just as it was, and so is its place in the order.
spec fn Currents.follow(self, water: Drainage, earlier: Currents) -> Bool {
  @routes.order.size >= earlier.routes.order.size
    and (every rank, cell in earlier.routes.order { @routes.order[rank] == cell })
    and every cell in 0..water.size() {
      if earlier.routes.has_reached(cell) {
        @routes.ranks[cell] == earlier.routes.ranks[cell] and @steps[cell] == earlier.steps[cell]
      }
    }
}

// Goes through the land in the flood's order, and spreads over each lake from its outlet.
pub fn Currents.of(water: Drainage) -> Currents {
  claim result.are_true_of(water)

  outlets = outlets_of(water)
  routes = Routes { ..water.routes, order: [], ranks: List.filled(water.size(), unreached) }
  var currents = Currents { routes, steps: List.filled(water.size(), u32(0)) }
  for done, cell in water.routes.order {
    // Each lake is filled whole, so a cell that's been reached needs no second look.
    invariant currents.are_sound(water)
    invariant every other in 0..water.size() {
      if currents.routes.has_reached(other) {
        currents.have_spread_from(water, other)
          and (water.is_lake(other) or water.routes.ranks[other] < done)
      } else {
        water.routes.ranks[other] >= done
      }
    }

    if not water.is_lake(cell) {
      currents.reach(water, cell, water.downstream(cell))
    } else if not currents.routes.has_reached(cell) {
      currents.fill(water, outlets, water.downstream(cell))
    }
  }

  currents
}

spec fn are_outlets(water: Drainage, outlets: [Cell]) -> Bool {
  outlets.size == water.size()
    and every cell in 0..water.size() { is_outlet(water, cell, outlets[cell]) }
}

spec fn is_outlet(water: Drainage, cell: Cell, outlet: Cell) -> Bool {
  outlet == water.routes.outlets[cell]
    and outlet < water.size()
    and not water.is_lake(outlet)
    and water.level(outlet) == water.level(cell)
}

fn outlets_of(water: Drainage) -> List<Cell> {
  claim are_outlets(water, result)

  var outlets = List.filled(water.size(), Cell(0))
  for cell in water.routes.order {
    outlets[cell] = if water.is_lake(cell) { outlets[water.downstream(cell)] } else { cell }
  }

  outlets
}

// Reaches all the water that spills over this outlet, nearest first.
fn Currents.fill(edit self, water: Drainage, outlets: [Cell], outlet: Cell) {
  proved require @are_sound(water) and are_outlets(water, outlets)
  proved require outlet < water.size() and not water.is_lake(outlet) and @routes.has_reached(outlet)
  proved require every cell in 0..water.size() {
    if @routes.has_reached(cell) { @have_spread_from(water, cell) }
  }

  claim @are_sound(water) and @follow(water, old self) and @surround(water, outlet)
  claim every cell in 0..water.size() {
    if @routes.has_reached(cell) {
      @have_spread_from(water, cell) and (water.is_lake(cell) or old @routes.has_reached(cell))
    }
  }

  spec first = @routes.order.size
  var rank = @routes.order.size
  @spread(water, outlets, outlet)
  while rank < @routes.order.size {
    invariant @are_sound(water) and @follow(water, old self) and @surround(water, outlet)
    invariant first <= rank <= @routes.order.size
    invariant every at in first..@routes.order.size {
      water.is_lake(@routes.order[at]) and outlets[@routes.order[at]] == outlet
    }

    invariant every at in 0..rank { @have_spread_from(water, @routes.order[at]) }

    // The cells are in order of their steps, and those that wait differ by one at most.
    invariant every later in first..@routes.order.size {
      (every earlier in first..later {
        @steps[@routes.order[earlier]] <= @steps[@routes.order[later]]
      })
        and if rank < @routes.order.size {
          @steps[@routes.order[later]] <= @steps[@routes.order[rank]] + 1
        }
    }

    @spread(water, outlets, @routes.order[rank])
    rank += 1
  }
}

// Whether each cell beside this one that has the same outlet has been reached.
spec fn Currents.surround(self, water: Drainage, from: Cell) -> Bool {
  every cell in 0..water.size() {
    if water.terrain.touches(from, cell)
        and water.routes.outlets[cell] == water.routes.outlets[from] {
      @routes.has_reached(cell)
    }
  }
}

fn Currents.spread(edit self, water: Drainage, outlets: [Cell], from: Cell) {
  proved require @are_sound(water) and are_outlets(water, outlets)
  proved require from < water.size()
    and @routes.has_reached(from)
    and @routes.has_reached(outlets[from])
  proved require if water.is_lake(from) { @surround(water, outlets[from]) }
  claim @are_sound(water) and @follow(water, old self) and @surround(water, from)
  claim every at in old @routes.order.size..@routes.order.size {
    water.is_lake(@routes.order[at])
      and outlets[@routes.order[at]] == outlets[from]
      and @steps[@routes.order[at]] == @steps[from] + 1
  }

  neighbors = water.terrain.neighbors(from)
  for done, cell in neighbors {
    invariant @are_sound(water) and @follow(water, old self)
    invariant every other in neighbors[..done] {
      if outlets[other] == outlets[from] { @routes.has_reached(other) }
    }

    if outlets[cell] == outlets[from] and not @routes.has_reached(cell) {
      @reach(water, cell, from)
    }
  }
}

fn Currents.reach(edit self, water: Drainage, cell: Cell, from: Cell) {
  proved require @are_sound(water) and cell < water.size() and from < water.size()
  proved require not @routes.has_reached(cell) and (water.is_sea(cell) or @routes.has_reached(from))
  proved require if water.is_lake(cell) {
    water.terrain.touches(cell, from)
      and water.level(from) == water.level(cell)
      and water.routes.outlets[from] == water.routes.outlets[cell]
      and if water.terrain.touches(cell, water.routes.outlets[cell]) { not water.is_lake(from) }
  } else {
    from == water.downstream(cell)
  }

  claim @are_sound(water) and @follow(water, old self)
  claim @routes.order == old @routes.order + [cell] and @routes.has_reached(cell)
  claim if water.is_lake(cell) { @steps[cell] == @steps[from] + 1 }
  claim every other in 0..water.size() {
    if other != cell { @routes.ranks[other] == old @routes.ranks[other] }
  }

  @routes.downstream[cell] = from
  @routes.ranks[cell] = u32(@routes.order.size)
  @routes.order.push(cell)
  @steps[cell] = if water.is_lake(cell) { @steps[from] + 1 } else { 0 }
}

// Whether water on a lake could go this way, and lose no step by it.
pub fn Currents.can_step(self, water: Drainage, cell: Cell, next: Cell) -> Bool {
  next == @routes.downstream[cell]
    or (water.is_lake(next)
      and @steps[next] + 1 == @steps[cell]
      and @routes.ranks[next] < @routes.ranks[cell])
}

// Each cell of a lake flows to the neighbor that's wished for it, if that way is as short as any.
pub fn Currents.steered(self, water: Drainage, wishes: [Cell]) -> Drainage {
  proved require @are_true_of(water)
  claim shortcuts.differ_only_on_lakes(water, result)
  claim shortcuts.are_taken(result)

  var routes = copy @routes
  for cell in 0..water.size() {
    invariant Currents { routes, steps: @steps }.are_true_of(water)
      and routes.ranks == @routes.ranks

    if not water.is_lake(cell) { continue }
    wish = wishes[cell]
    if water.terrain.neighbors(cell).has(wish) and @can_step(water, cell, wish) {
      routes.downstream[cell] = wish
    }
  }

  straight = Drainage.along(water.terrain, routes)
  prove every cell in 0..water.size() {
    if water.is_lake(cell) { straight.spill(cell).current.size == @steps[cell] }
  } by {
    if water.is_lake(cell) { shortcuts.counts_down(straight, @steps, cell) }
  }

  straight
}
