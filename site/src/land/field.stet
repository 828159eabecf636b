// A field has a number for each cell of the sheet.
import extra/perlin
import ../sheet { Point }
import ../water/terrain { Cell }

pub type Field = List<F64>

// The steps from a cell to its neighbors along the honeycomb's three axes.
pub const axes: [Cell; 3] = [1, sheet.stride, sheet.stride + 1]

pub fn flat(value: F64) -> Field { List.filled(sheet.cell_count, value) }

pub fn of(value_at: fn(Cell) -> F64) -> Field {
  List.filled_by(sheet.cell_count, cell => value_at(Cell(cell)))
}

// Smooth noise from -1 to 1, whose largest bumps are `size` apart.
pub fn noise(point: Point, seed: u32, size: F64, octaves: perlin.Octaves) -> F64 {
  perlin.Noise { grid_spacing: size, seed, octaves, gain: 0.6 }.sample(point.x, point.y)
}

// Spreads each value over about `reach` cells. It takes the same time however far that is.
pub fn blurred(take field: Field, reach: F64) -> Field {
  carried = reach / (reach + 1.5)
  for row in 0..u16(sheet.rows) {
    smear(edit field[sheet.first_in_row(row)..sheet.first_in_row(row + 1)], carried)
  }

  // Along the two slanting axes, a whole row can follow the one above or below it at once.
  for step in axes[1..] {
    for row in 1..u16(sheet.rows) {
      (from, to) = linked_cells(row, step)
      field.edit_split(from, (above, below) => {
        pull(edit below[..to - from], above[from - step..to - step], carried)
      })
    }

    for row in reverse 1..u16(sheet.rows) {
      (from, to) = linked_cells(row, step)
      field.edit_split(from, (above, below) => {
        pull(edit above[from - step..to - step], below[..to - from], carried)
      })
    }
  }

  field
}

// Carries each value along the row, and back again.
fn smear(edit row: [F64], carried: F64) {
  // This is the slow axis, and a stroke leaves most rows blank.
  if row.all(value => value == 0.0) { return }
  var last = row[0]
  for at in 1..row.size {
    last = row[at] + carried * (last - row[at])
    row[at] = last
  }

  for at in reverse 0..row.size - 1 {
    last = row[at] + carried * (last - row[at])
    row[at] = last
  }
}

fn pull(edit values: [F64], toward: [F64], carried: F64) {
  require values.size == toward.size

  for at in 0..values.size { values[at] += carried * (toward[at] - values[at]) }
}

// The range of a row's cells that have a neighbor one step back. Only those at its ends can wrap.
fn linked_cells(row: u16, step: Cell) -> (Cell, Cell) {
  (from, to) = (sheet.first_in_row(row), sheet.first_in_row(row + 1))
  (from + Cell(wraps(from, step)), to - Cell(wraps(to - 1, step)))
}

// Whether a step back from this cell leaves one side of the sheet, and comes in at the other.
fn wraps(cell: Cell, step: Cell) -> Bool {
  (sheet.center(cell).x - sheet.center(cell - step).x).abs() > 2.0 * sheet.spacing
}

// Rises gently from 0 at `low` to 1 at `high`.
pub fn ramp(value: F64, low: F64, high: F64) -> F64 {
  share = ((value - low) / (high - low)).clamp(0.0, 1.0)
  share * share * (3.0 - 2.0 * share)
}
