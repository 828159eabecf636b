// Weighs the branches that meet at a fork, to say which one a river goes up.
import ./drainage { Drainage }
import ./lakes { Lake }
import ./terrain { Cell }

// How much water comes by some way, and then the cell that settles a tie, negated so that the first
// on the sheet is the greater.
pub type Flow = (Int, Int)

pub fn flow_at(water: Drainage, cell: Cell) -> Flow { (Int(water.counts[cell]), -Int(cell)) }

// For a cell under a lake, `feeders` has the last dry cell of the greatest stream whose water
// passes it. Any other cell has itself, and so does one that no stream passes. `outflows` has each
// cell that flows out of a lake, with all that leaves that lake.
pub data Branches { feeders: List<Cell>, outflows: Map<Cell, Flow> }

pub fn Branches.of(water: Drainage) -> Branches {
  var outflows = Map<Cell, Flow>()
  for lake in lakes.find(water) {
    exits = lake.cells.filter(cell => water.downstream(cell) == lake.outlet)
    first = exits.min() else panic("a lake has a way out")
    total = exits.sum(cell => Int(water.counts[cell]))
    for cell in exits { outflows[cell] = (total, -Int(first)) }
  }

  Branches { feeders: feeders_of(water), outflows }
}

fn feeders_of(water: Drainage) -> List<Cell> {
  var feeders = List.filled_by(water.size(), cell => Cell(cell))
  for cell in reverse water.routes.order {
    (feeder, next) = (feeders[cell], water.downstream(cell))
    if water.is_lake(feeder) or not water.is_lake(next) { continue }
    if water.is_lake(feeders[next]) or flow_at(water, feeder) > flow_at(water, feeders[next]) {
      feeders[next] = feeder
    }
  }

  feeders
}

// On dry land a branch is weighed by all that it drains, and a whole lake is one branch. Within a
// lake, any stream outweighs open water, and the greater stream outweighs the lesser.
pub fn Branches.weight(self, water: Drainage, branch: Cell) -> (Flow, Bool, Flow) {
  on_land: Flow = if water.is_lake(water.downstream(branch)) {
    (0, 0)
  } else if water.is_lake(branch) {
    @outflows[branch]
  } else {
    flow_at(water, branch)
  }

  (on_land, not water.is_lake(@feeders[branch]), flow_at(water, @feeders[branch]))
}
