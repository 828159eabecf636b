import ./islands { crater, rough_island, trough }

test "rain crosses the crater's lake, and leaves by the gap" {
  water = Drainage(crater())
  expect water.is_lake(18) and not water.is_lake(19)
  expect water.spill(18).outlet == 19
  expect water.trip(18) == [18, 19, 20, 21]
  expect water.counts[18..=20] == [1, 2, 3]
}

test "all of a trough's water leaves by one of its two equal gaps" {
  water = Drainage(trough())
  expect water.trip(20) == [20, 19, 18, 17, 16, water.downstream(16)]
    or water.trip(17) == [17, 18, 19, 20, 21, water.downstream(21)]
}

test "a map with no land has only sea" {
  water = Drainage(Terrain { stride: 2, heights: [0, 0, 0, 0, 0] })
  expect water.trip(3) == [3]
}

test "a cell's count is the number of trips that pass through it" (width: u8, ground: List<u8>) {
  water = Drainage(rough_island(width, ground))
  var passes = List.filled(water.size(), u32(0))
  for start in 0..water.size() {
    for cell in water.trip(start) { passes[cell] += 1 }
  }

  expect water.counts == passes
}

test "a lake has one outlet, even if its rim has equal gaps" (width: u8, ground: List<u8>) {
  water = Drainage(rough_island(width, ground))
  for cell in 0..water.size() {
    if not water.is_lake(cell) { continue }
    for other in water.terrain.neighbors(cell) {
      if water.is_lake(other) { expect water.spill(other).outlet == water.spill(cell).outlet }
    }
  }
}
