import ./islands { crater }

test "the gap's catchment is itself and the crater, and not the slope below it" {
  is_upstream = mark(Drainage(crater()), 19)
  for cell, is_marked in is_upstream { expect is_marked == (cell is 18 | 19) }
}
