import ./islands { crater, rough_island, trough }

expect find(Drainage(crater())) == [Lake { cells: [18], outlet: 19, level: 5, depth: 3 }]

test "a lake with two deeps is one lake, as deep as the deeper" {
  [lake] = find(Drainage(trough())) else panic("expected one lake")
  expect lake.cells.sorted() == [17, 18, 19, 20] and lake.level == 5 and lake.depth == 4
}

test "a bar that reaches the surface makes two lakes, and the larger comes first" {
  var terrain = trough()
  terrain.heights[18] = 5
  expect find(Drainage(terrain)).map(lake => (lake.cells.sorted(), lake.depth))
    == [([19, 20], 4), ([17], 3)]
}

test "each lake's outlet is the lowest cell round it" (width: u8, ground: List<u8>) {
  water = Drainage(rough_island(width, ground))
  for lake in find(water) {
    var rim = List<Cell>()
    for cell in lake.cells { rim.extend(water.terrain.neighbors(cell)) }
    rim.retain(cell => not lake.cells.has(cell))
    expect rim.has(lake.outlet) and water.ground(lake.outlet) == lake.level
    expect rim.all(cell => water.ground(cell) >= lake.level)
  }
}
