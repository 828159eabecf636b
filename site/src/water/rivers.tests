import ./islands { rough_island }

// Follows a drop for as long as no greater branch comes in beside it.
fn end_by_walking(water: Drainage, start: Cell) -> Cell {
  trip = water.trip(start)
  for step in 1..trip.size - 1 {
    branches =
      water.terrain.neighbors(trip[step]).filter(cell => water.downstream(cell) == trip[step])
    if branches.min_by(cell => (-Int(water.counts[cell]), cell)) != trip[step - 1] {
      return trip[step - 1]
    }
  }

  trip[trip.size - 2]
}

test "each land cell is on the one river that a walk downstream finds" (width: u8, ground: [u8]) {
  set_time_limit(120s)
  water = Drainage(rough_island(width, ground))
  found = Rivers.of(water)
  land = water.routes.order.filter(cell => not water.is_sea(cell))
  for cell in land { expect found.ends[cell] == end_by_walking(water, cell) }
  ends = land.filter(cell => found.ends[cell] == cell)
  expect ends.flat_map(end => course_above(water, found.sources, end)).sorted() == land.sorted()
  for end in ends {
    expect course_above(water, found.sources, end).all(cell => found.ends[cell] == end)
    next = water.downstream(end)
    expect water.is_sea(next) or water.counts[found.ends[next]] > water.counts[end]
  }
}
