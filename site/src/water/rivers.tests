import ./currents { Currents }
import ./islands { lakeland, rough_island }
import ./lakes { Lake }

fn greatest(water: Drainage, cells: [Cell]) -> Cell? {
  cells.min_by(cell => (-Int(water.counts[cell]), cell))
}

// The last dry cell of each stream that flows into the lake.
fn inlets(water: Drainage, lake: Lake) -> List<Cell> {
  water.routes.order.filter(
    cell => not water.is_lake(cell) and lake.cells.has(water.downstream(cell))
  )
}

// The branch that the greatest of the lake's streams comes by, if any comes by one of these.
fn way_across(water: Drainage, lake: Lake, ways: [Cell]) -> Cell? {
  streams = inlets(water, lake).filter(inlet => water.trip(inlet).any(cell => ways.has(cell)))
  stream = greatest(water, streams) else return greatest(water, ways)
  water.trip(stream).first_where(cell => ways.has(cell))
}

// The branch that a river should go up from each cell, or else the cell itself.
fn branches_taken(water: Drainage) -> List<Cell> {
  all_lakes = lakes.find(water)
  List.filled_by(water.size(), fork => branch_taken(water, all_lakes, Cell(fork)) else Cell(fork))
}

fn branch_taken(water: Drainage, all_lakes: [Lake], fork: Cell) -> Cell? {
  ways = water.terrain.neighbors(fork).filter(cell => water.downstream(cell) == fork).sorted()
  if all_lakes.first_where(lake => lake.cells.has(fork)) is some(lake) {
    return way_across(water, lake, ways)
  }

  most = try ways.min_by(way => match all_lakes.first_where(lake => lake.cells.has(way)) {
    some(lake) => -lake.cells.size - inlets(water, lake).sum(inlet => Int(water.counts[inlet]))
    none => -Int(water.counts[way])
  })

  lake = all_lakes.first_where(it => it.cells.has(most)) else return most
  way_across(water, lake, ways.filter(way => lake.cells.has(way)))
}

// Follows a drop for as long as no greater branch comes in beside it.
fn end_by_walking(water: Drainage, taken: [Cell], start: Cell) -> Cell {
  trip = water.trip(start)
  for step in 1..trip.size - 1 {
    if taken[trip[step]] != trip[step - 1] { return trip[step - 1] }
  }

  trip[trip.size - 2]
}

test "each land cell is on the one river that a walk downstream finds" (width: u8, ground: [u8]) {
  set_time_limit(120s)
  water = Drainage(rough_island(width, ground))
  found = Rivers.of(water)
  land = water.routes.order.filter(cell => not water.is_sea(cell))
  taken = branches_taken(water)
  for cell in land {
    expect found.ends[cell] == end_by_walking(water, taken, cell)
  }

  ends = land.filter(cell => found.ends[cell] == cell)
  expect ends.flat_map(end => course_above(water, found.sources, end)).sorted() == land.sorted()
  for end in ends {
    expect course_above(water, found.sources, end).all(cell => found.ends[cell] == end)
    next = water.downstream(end)
    expect water.is_sea(next) or water.counts[found.ends[next]] > water.counts[end]
  }
}

// Small lakes seldom have several streams, so these islands are mostly hollow.
test "a river goes up the right branch at each fork of a land of lakes" {
  set_time_limit(120s)
  flooded = Drainage(lakeland(each(0..40)))
  water = each(flooded, Currents.of(flooded).steered(flooded, flooded.routes.downstream))
  (sources, taken) = (Rivers.of(water).sources, branches_taken(water))
  for fork in 0..water.size() {
    if not water.is_sea(fork) { expect sources[fork] == taken[fork] }
  }
}
