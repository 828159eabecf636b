import ./islands { lakeland, rough_island }
import ./lakes

// Shortens each cell's way by its neighbors', until none can be shortened.
fn fewest_steps(water: Drainage, lake: lakes.Lake) -> Map<Cell, Int> {
  var steps = Map.of(lake.cells, cell => (cell, lake.cells.size))
  steps[lake.outlet] = 0
  for _ in lake.cells {
    for cell in lake.cells {
      for other in water.terrain.neighbors(cell) {
        if steps.get(other) is some(theirs) and theirs + 1 < steps[cell] {
          steps[cell] = theirs + 1
        }
      }
    }
  }

  steps
}

fn expect_only_shorter_ways(before: Drainage) {
  // Whatever is wished, no way gets longer.
  wishes = List.filled_by(before.size(), cell => before.terrain.neighbors(Cell(cell))[cell * 7 % 6])
  after = Currents.of(before).steered(before, wishes)
  expect after.terrain == before.terrain and after.routes.levels == before.routes.levels
  expect lakes.find(after) == lakes.find(before)
  for cell in 0..before.size() {
    if before.is_lake(cell) { continue }
    expect after.downstream(cell) == before.downstream(cell)
    expect after.counts[cell] == before.counts[cell]
  }

  for lake in lakes.find(before) {
    steps = fewest_steps(before, lake)
    for cell in lake.cells { expect after.spill(cell).current.size == steps[cell] }
  }
}

test "water takes the fewest steps over a lake, and nothing else changes" (
  width: u8,
  ground: [u8],
) {
  expect_only_shorter_ways(Drainage(rough_island(width, ground)))
}

test "water takes the fewest steps among bays and islands, and nothing else changes" {
  expect_only_shorter_ways(Drainage(lakeland(each(0..40))))
}
