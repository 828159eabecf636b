// Reads outlines back, for the tests.
import ../sheet
import ../water/terrain { Cell }
import ./outlines { Outline }

pub fn cells_where(is_wanted: fn(Cell) -> Bool) -> List<Cell> {
  List.filled_by(sheet.cell_count, cell => Cell(cell)).filter(cell => is_wanted(cell))
}

// The cells whose middles a canvas would cover, if it filled these outlines.
pub fn cells_inside(lines: [Outline]) -> List<Cell> {
  turns = windings(lines)
  cells_where(cell => turns[cell] != 0)
}

// How many times the outlines go clockwise round each cell's middle.
pub fn windings(lines: [Outline]) -> List<Int> {
  var found = List<Int>()
  for row in 0..u16(sheet.rows) {
    first = sheet.first_in_row(row)
    crossed = crossings(lines, sheet.center(first).y)
    for cell in first..sheet.first_in_row(row + 1) {
      middle = sheet.center(cell).x
      found.push(crossed.sum(((x, turn)) => if x > middle { turn } else { 0 }))
    }
  }

  found
}

// Where the lines cross this height, each with 1 if it's going down, or -1 if it's going up.
fn crossings(lines: [Outline], y: F64) -> List<(F64, Int)> {
  var found = List<(F64, Int)>()
  for line in lines {
    for at, from in line {
      to = line[(at + 1) % line.size]
      if (from.y <= y) == (to.y <= y) { continue }
      found.push(
        (
          from.x + (to.x - from.x) * (y - from.y) / (to.y - from.y),
          if from.y < to.y { 1 } else { -1 },
        )
      )
    }
  }

  found
}
