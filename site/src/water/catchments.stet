// A spot's catchment is all the land whose rain passes through it.
import ./counts { share }
import ./drainage { Drainage }
import ./terrain { Cell }

// Says of each cell whether its rain passes through the spot.
pub fn mark(water: Drainage, spot: Cell) -> List<Bool> {
  require spot < water.size()
  claim never panics
  claim is_catchment(water, spot, result)
  claim every cell in 0..water.size() { result[cell] == water.trip(cell).has(spot) }

  // So no cell's rain is missing from a river's count, and none is counted twice.
  claim result.count(is_marked => is_marked) == water.counts[spot]

  var is_upstream = List.filled(water.size(), false)
  for done, cell in water.routes.order {
    invariant every other in 0..water.size() {
      if water.routes.ranks[other] < done {
        is_settled(water, spot, is_upstream, other)
      } else {
        not is_upstream[other]
      }
    }

    is_upstream[cell] = cell == spot or is_upstream[water.downstream(cell)]
  }

  prove every cell in 0..water.size() { is_upstream[cell] == water.trip(cell).has(spot) } by {
    follows_the_trip(water, spot, is_upstream, cell)
  }

  proof adds_up(water, spot, is_upstream)
  is_upstream
}

spec fn is_settled(water: Drainage, spot: Cell, is_upstream: [Bool], cell: Cell) -> Bool {
  is_upstream[cell]
    == (cell == spot or (not water.is_sea(cell) and is_upstream[water.downstream(cell)]))
}

pub spec fn is_catchment(water: Drainage, spot: Cell, is_upstream: [Bool]) -> Bool {
  spot < water.size()
    and is_upstream.size == water.size()
    and every cell in 0..water.size() { is_settled(water, spot, is_upstream, cell) }
}

proof fn follows_the_trip(water: Drainage, spot: Cell, is_upstream: [Bool], start: Cell) {
  require is_catchment(water, spot, is_upstream) and start < water.size()
  claim is_upstream[start] == water.trip(start).has(spot)

  trip = water.trip(start)
  prove every step in 0..trip.size {
    is_upstream[start] == (trip[..step].has(spot) or is_upstream[trip[step]])
  }
}

// Every cell of the catchment but the spot hands its count on to another. So when the rule for
// counts is added up over them all, what's left is the spot's count, and one for each cell.
pub proof fn adds_up(water: Drainage, spot: Cell, is_upstream: [Bool]) {
  require is_catchment(water, spot, is_upstream)
  claim is_upstream.count(is_marked => is_marked) == water.counts[spot]

  cells = range_list(0, water.size())

  // The flood reached the spot first, so the spot's own water leaves the catchment.
  prove every rank in 0..water.routes.order.size {
    if is_upstream[water.routes.order[rank]] { rank >= water.routes.ranks[spot] }
  }

  prove water.is_sea(spot) or not is_upstream[water.downstream(spot)]

  // All that's handed on within the catchment is received within it.
  prove every from in cells {
    handed_on(water, spot, is_upstream, from) == cells.sum(to => flow(water, is_upstream, from, to))
  } by {
    sum_differs_at(
      cells,
      water.routes.downstream[from],
      to => flow(water, is_upstream, from, to),
      _ => 0,
    )
  }

  prove every to in cells {
    received(water, is_upstream, to) == cells.sum(from => flow(water, is_upstream, from, to))
  }

  sum_by_rows_or_columns(
    cells,
    cells,
    (from, to) => flow(water, is_upstream, from, to),
    from => handed_on(water, spot, is_upstream, from),
    to => received(water, is_upstream, to),
  )
  sum_differs_at(
    cells,
    spot,
    cell => received(water, is_upstream, cell) + Int(is_upstream.get(cell) == true),
    cell => handed_on(water, spot, is_upstream, cell),
  )
  prove every size in 0..=is_upstream.size {
    range_list(0, size)
        .sum(cell => received(water, is_upstream, cell) + Int(is_upstream.get(cell) == true))
      == range_list(0, size).sum(cell => received(water, is_upstream, cell))
        + is_upstream[..size].count(is_marked => is_marked)
  }
}

// The count that one cell hands to another of the catchment.
spec fn flow(water: Drainage, is_upstream: [Bool], from: Int, to: Int) -> Int {
  if is_upstream.get(to) == true { share(water.routes, water.counts, from, to, 0) } else { 0 }
}

spec fn handed_on(water: Drainage, spot: Cell, is_upstream: [Bool], cell: Int) -> Int {
  if is_upstream.get(cell) == true and cell != spot { water.counts.get(cell) else 0 } else { 0 }
}

spec fn received(water: Drainage, is_upstream: [Bool], cell: Int) -> Int {
  if is_upstream.get(cell) == true { Int(water.counts.get(cell) else 0) - 1 } else { 0 }
}
