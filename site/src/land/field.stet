// A field has a number for each cell of the sheet.
import extra/perlin
import ../sheet { Point }
import ../water/terrain { Cell }

pub type Field = List<F64>

// The steps from a cell to its neighbors along the honeycomb's three axes.
pub const axes: [Cell; 3] = [1, sheet.stride, sheet.stride + 1]

pub fn flat(value: F64) -> Field { List.filled(sheet.cell_count, value) }

pub fn of(value_at: fn(Cell) -> F64) -> Field {
  List.filled_by(sheet.cell_count, cell => value_at(Cell(cell)))
}

// Smooth noise from -1 to 1, whose largest bumps are `size` apart.
pub fn noise(point: Point, seed: u32, size: F64, octaves: perlin.Octaves) -> F64 {
  perlin.Noise { grid_spacing: size, seed, octaves, gain: 0.6 }.sample(point.x, point.y)
}

// Spreads each value over about `reach` cells. It takes the same time however far that is.
pub fn blurred(take field: Field, reach: F64) -> Field {
  carried = reach / (reach + 1.5)
  for step in axes {
    for cell in step..Cell(sheet.cell_count) {
      if not wraps(cell, step) { field[cell] += carried * (field[cell - step] - field[cell]) }
    }

    for cell in reverse step..Cell(sheet.cell_count) {
      if not wraps(cell, step) {
        field[cell - step] += carried * (field[cell] - field[cell - step])
      }
    }
  }

  field
}

// Whether a step back from this cell leaves one side of the sheet, and comes in at the other.
fn wraps(cell: Cell, step: Cell) -> Bool {
  (sheet.center(cell).x - sheet.center(cell - step).x).abs() > 2.0 * sheet.spacing
}

// Rises gently from 0 at `low` to 1 at `high`.
pub fn ramp(value: F64, low: F64, high: F64) -> F64 {
  share = ((value - low) / (high - low)).clamp(0.0, 1.0)
  share * share * (3.0 - 2.0 * share)
}
