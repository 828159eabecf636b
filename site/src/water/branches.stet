// Weighs the branches that meet at a fork, to say which one a river goes up.
import ./drainage { Drainage }
import ./lakes { Lake }
import ./terrain { Cell }

// How much water comes by some way, and then the cell that settles a tie, negated so that the first
// on the sheet is the greater.
pub type Flow = (Int, Int)

pub fn flow_at(water: Drainage, cell: Cell) -> Flow { (Int(water.counts[cell]), -Int(cell)) }

// For a cell under a lake, `feeders` has the last dry cell of the greatest stream whose water
// passes it. Any other cell has itself, and so does one that no stream passes. `outflows` has each
// cell that flows out of a lake, with all that leaves that lake.
pub data Branches { feeders: List<Cell>, outflows: Map<Cell, Flow> }

pub spec fn Branches.are_true_of(self, water: Drainage) -> Bool {
  are_feeders(water, @feeders)
    and every lake in lakes.find(water) { has_outflow(water, @outflows, lake) }
}

// All the water that leaves a lake, by whichever of its cells.
pub spec fn leaving(water: Drainage, lake: Lake) -> Int {
  lake.cells
    .filter(cell => water.downstream(cell) == lake.outlet)
    .sum(cell => Int(water.counts[cell]))
}

pub spec fn has_outflow(water: Drainage, outflows: Map<Cell, Flow>, lake: Lake) -> Bool {
  every exit in lake.cells {
    if water.downstream(exit) == lake.outlet {
      outflows.get(exit) is some(flow)
        and flow.0 == leaving(water, lake)
        and every other in lake.cells {
          if water.downstream(other) == lake.outlet { outflows.get(other) == flow }
        }
    }
  }
}

pub spec fn are_feeders(water: Drainage, feeders: [Cell]) -> Bool {
  feeders.size == water.size() and every cell in 0..water.size() {
    is_fed_from_above(water, feeders, cell, 0) and is_handed_on(water, feeders, cell)
  }
}

// Whether the cell is its own feeder, or has that of a branch that's at least this late in the
// order.
spec fn is_fed_from_above(water: Drainage, feeders: [Cell], cell: Cell, rank: Int) -> Bool {
  feeders[cell] == cell
    or (water.is_lake(cell)
      and feeders[cell] < water.size()
      and not water.is_lake(feeders[cell])
      and any branch in 0..water.size() {
        water.downstream(branch) == cell
          and water.routes.ranks[branch] >= rank
          and feeders[branch] == feeders[cell]
      })
}

// Whether the next cell's feeder is at least as great as this one's, if a stream has got that far.
spec fn is_handed_on(water: Drainage, feeders: [Cell], cell: Cell) -> Bool {
  next = water.downstream(cell)
  if water.is_lake(next) and not water.is_lake(feeders[cell]) {
    not water.is_lake(feeders[next])
      and flow_at(water, feeders[next]) >= flow_at(water, feeders[cell])
  }
}

pub fn Branches.of(water: Drainage) -> Branches {
  claim result.are_true_of(water)

  var outflows = Map<Cell, Flow>()
  all = lakes.find(water)
  proof are_apart(water, all)
  for done, lake in all {
    invariant every at in 0..done { has_outflow(water, outflows, all[at]) }

    spec before = outflows
    note_outflow(water, lake, edit outflows)
    prove every at in 0..done { has_outflow(water, outflows, all[at]) } by {
      prove has_outflow(water, before, all[at])
      prove every cell in all[at].cells { outflows.get(cell) == before.get(cell) }
    }
  }

  Branches { feeders: feeders_of(water), outflows }
}

// No cell is in two lakes, so no outflow is written over.
proof fn are_apart(water: Drainage, all: [Lake]) {
  require every cell in 0..water.size() {
    all.count(lake => lake.cells.has(cell)) == Int(water.is_lake(cell))
  }

  claim every later in 0..all.size {
    every earlier in 0..later {
      every cell in 0..water.size() {
        not (all[earlier].cells.has(cell) and all[later].cells.has(cell))
      }
    }
  }
}

fn note_outflow(water: Drainage, lake: Lake, edit outflows: Map<Cell, Flow>) {
  claim has_outflow(water, outflows, lake)
  claim every cell: Cell {
    if not lake.cells.has(cell) { outflows.get(cell) == (old outflows).get(cell) }
  }

  exits = lake.cells.filter(cell => water.downstream(cell) == lake.outlet)
  first = exits.min() else panic("a lake has a way out")
  total = exits.sum(cell => Int(water.counts[cell]))
  for at, cell in exits {
    invariant every exit in exits[..at] { outflows.get(exit) == (total, -Int(first)) }

    outflows[cell] = (total, -Int(first))
  }

  prove every cell in lake.cells {
    if water.downstream(cell) == lake.outlet { exits.has(cell) }
  }
}

fn feeders_of(water: Drainage) -> List<Cell> {
  claim are_feeders(water, result)

  var feeders = List.filled_by(water.size(), cell => Cell(cell))
  for rank in reverse 0..water.routes.order.size {
    invariant every other in 0..water.size() {
      is_fed_from_above(water, feeders, other, rank)
        and if water.routes.ranks[other] >= rank { is_handed_on(water, feeders, other) }
    }

    cell = water.routes.order[rank]
    (feeder, next) = (feeders[cell], water.downstream(cell))
    if water.is_lake(feeder) or not water.is_lake(next) { continue }
    if water.is_lake(feeders[next]) or flow_at(water, feeder) > flow_at(water, feeders[next]) {
      feeders[next] = feeder
    }
  }

  feeders
}

// On dry land a branch is weighed by all that it drains, and a whole lake is one branch. Within a
// lake, any stream outweighs open water, and the greater stream outweighs the lesser.
pub fn Branches.weight(self, water: Drainage, branch: Cell) -> (Flow, Bool, Flow) {
  on_land: Flow = if water.is_lake(water.downstream(branch)) {
    (0, 0)
  } else if water.is_lake(branch) {
    @outflows[branch]
  } else {
    flow_at(water, branch)
  }

  (on_land, not water.is_lake(@feeders[branch]), flow_at(water, @feeders[branch]))
}
