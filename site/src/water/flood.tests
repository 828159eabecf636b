import ./islands { crater, rough_island }

// Drowns the island, and lets the water run off until none can.
fn settled_levels(terrain: Terrain) -> List<Height> {
  var levels = terrain.heights.map(height => if height == 0 { height } else { Height.max_value() })
  for _ in 0..terrain.size() {
    for cell in 0..terrain.size() {
      for other in terrain.neighbors(cell) {
        levels[cell] = min(levels[cell], max(terrain.heights[cell], levels[other]))
      }
    }
  }

  levels
}

expect crater().neighbors(18).sorted() == [10, 11, 17, 19, 25, 26]

test "a crater fills to its lowest gap, and drains through it" {
  routes = flood(crater())
  expect routes.levels[18] == 5
  expect routes.downstream[18..=21] == [19, 20, 21, 21]
}

test "the flood leaves water where it would settle" (width: u8, ground: List<u8>) {
  terrain = rough_island(width, ground)
  expect flood(terrain).levels == settled_levels(terrain)
}
