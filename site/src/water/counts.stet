// Counts the cells whose rain passes through each cell.
import ./flood { Routes }
import ./terrain { Cell, Terrain }

// The sum of the counts of every cell on the map that flows straight into this one.
pub spec fn inflow(routes: Routes, counts: [u32], cell: Cell) -> Int {
  inflow_from_rank(routes, counts, cell, 0)
}

// The same, without the cells that come before `from_rank` in the flood's order.
spec fn inflow_from_rank(routes: Routes, counts: [u32], cell: Cell, from_rank: Int) -> Int {
  range_list(0, routes.downstream.size)
    .sum(source => share(routes, counts, source, cell, from_rank))
}

pub spec fn share(routes: Routes, counts: [u32], source: Int, cell: Int, from_rank: Int) -> Int {
  flows_in = source != cell and routes.downstream.get(source) == cell
  rank = routes.ranks.get(source) else 0
  if flows_in and rank >= from_rank { counts.get(source) else 0 } else { 0 }
}

// Goes from the hilltops down, so each count is complete before it's handed on.
pub fn count_drained(terrain: Terrain, routes: Routes) -> List<u32> {
  proved require routes.fit(terrain)
  proved require every cell in 0..terrain.size() { routes.lead_on(terrain, cell) }
  claim result.size == terrain.size()
  claim every cell in 0..terrain.size() { result[cell] == 1 + inflow(routes, result, cell) }

  var counts = List.filled(terrain.size(), u32(1))
  for rank in reverse 0..routes.order.size {
    invariant every cell in 0..terrain.size() {
      counts[cell] == 1 + inflow_from_rank(routes, counts, cell, rank)
    }

    spec before = counts
    source = routes.order[rank]
    if not terrain.is_sea(source) { counts[routes.downstream[source]] += counts[source] }
    prove every cell in 0..terrain.size() {
      counts[cell] == 1 + inflow_from_rank(routes, counts, cell, rank)
    } by {
      sum_differs_at(
        range_list(0, routes.downstream.size),
        source,
        other => share(routes, before, other, cell, rank + 1),
        other => share(routes, counts, other, cell, rank),
      )
    }
  }

  counts
}
