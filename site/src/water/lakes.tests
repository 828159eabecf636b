import ./islands { crater, rough_island }

expect find(Drainage(crater())) == [Lake { cells: [18], outlet: 19, level: 5, depth: 3 }]

test "each lake's outlet is the lowest cell round it" (width: u8, ground: List<u8>) {
  water = Drainage(rough_island(width, ground))
  for lake in find(water) {
    var rim = List<Cell>()
    for cell in lake.cells { rim.extend(water.terrain.neighbors(cell)) }
    rim.retain(cell => not lake.cells.has(cell))
    expect rim.has(lake.outlet) and water.ground(lake.outlet) == lake.level
    expect rim.all(cell => water.ground(cell) >= lake.level)
  }
}
