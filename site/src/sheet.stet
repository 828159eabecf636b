// The sheet of paper that the map is drawn on, and where each cell lies on it.
import vectors { Vec2, vec2 }
import ./water/terrain { Cell, Terrain }

// A place on the sheet, from its top left corner.
pub type Point = Vec2<F64>

pub const width = 960.0
pub const height = 640.0

pub const stride = 320
pub const rows = 248
pub const cell_count = rows * (2 * stride + 1) / 2

// The steps to a cell's neighbors, clockwise from the east.
pub const compass: [i32; 6] = [1, stride + 1, stride, -1, -stride - 1, -stride]

// The distances between the middles of two neighbors, and between two rows.
pub const spacing = width / F64(stride)
pub const row_height = spacing * F64(3).sqrt() / 2.0

// The scale is chosen so that each cell covers one square kilometer.
pub const km_per_step = (spacing / row_height).sqrt()

pub fn first_in_row(row: u16) -> Cell { (Cell(row) * (2 * stride + 1) + 1) / 2 }

// A cell's row, and how many half steps its middle is from the left of the sheet.
fn position(cell: Cell) -> (u32, u32) { (2 * cell / (2 * stride + 1), 2 * cell % (2 * stride + 1)) }

pub fn center(cell: Cell) -> Point {
  (row, half_steps) = position(cell)
  vec2(F64(half_steps) * spacing / 2.0, F64(row) * row_height)
}

// The cell whose middle is nearest.
pub fn cell_at(point: Point) -> Cell {
  row = u16((point.y / row_height).floor().to_int_clamped(0, rows - 2))
  (above, below) = (nearest_in_row(row, point.x), nearest_in_row(row + 1, point.x))
  if distance(center(above), point) <= distance(center(below), point) { above } else { below }
}

fn nearest_in_row(row: u16, x: F64) -> Cell {
  first = first_in_row(row)
  steps = ((x - center(first).x) / spacing).round()
  first + Cell(steps.to_int_clamped(0, first_in_row(row + 1) - first - 1))
}

// The cells whose middles are no further than this, in reading order.
pub fn cells_within(point: Point, radius: F64) -> List<Cell> {
  top = u16(((point.y - radius) / row_height).ceil().to_int_clamped(0, rows - 1))
  bottom = u16(((point.y + radius) / row_height).floor().to_int_clamped(0, rows - 1))
  var cells = List<Cell>()
  for row in top..=bottom {
    for cell in nearest_in_row(row, point.x - radius)..=nearest_in_row(row, point.x + radius) {
      if distance(center(cell), point) <= radius { cells.push(cell) }
    }
  }

  cells
}

// Whether this is true of every cell that a box overlaps.
pub fn all_under(top_left: Point, bottom_right: Point, is_true: fn(Cell) -> Bool) -> Bool {
  // A cell's top and bottom corners reach in among the next rows.
  corner = 2.0 / 3.0
  top = u16((top_left.y / row_height - corner).ceil().to_int_clamped(0, rows - 1))
  bottom = u16((bottom_right.y / row_height + corner).floor().to_int_clamped(0, rows - 1))
  for row in top..=bottom {
    for cell in nearest_in_row(row, top_left.x)..=nearest_in_row(row, bottom_right.x) {
      if not is_true(cell) { return false }
    }
  }

  true
}

// A step of length 1, at this angle clockwise from the east.
pub fn toward(angle: F64) -> Point { vec2(angle.cos(), angle.sin()) }

pub fn distance(a: Point, b: Point) -> F64 { (a - b).length() }

pub fn distance_to_edge(point: Point) -> F64 {
  min(min(point.x, width - point.x), min(point.y, height - point.y))
}

// How far it is through this many cells, to the nearest kilometer.
pub fn kilometers(steps: Int) -> Int { (F64(steps) * km_per_step).round().to_int_clamped() }

// Whether the cell has fewer than six others round it on the sheet.
pub fn is_on_edge(cell: Cell) -> Bool {
  (row, half_steps) = position(cell)
  row == 0 or row == rows - 1 or half_steps < 2 or half_steps > 2 * stride - 2
}

// Whether the terrain has the sheet's cells, with sea all round the edge.
pub spec fn frames(terrain: Terrain) -> Bool {
  terrain.stride == stride and terrain.size() == cell_count and every cell in 0..terrain.size() {
    if is_on_edge(cell) { terrain.is_sea(cell) }
  }
}

// The cells' numbers wrap from one side of the sheet to the other, but only at sea. On land, the
// water's rules say that two cells touch just when they're side by side.
pub proof fn land_never_wraps(terrain: Terrain, land: Cell, other: Cell) {
  require frames(terrain) and land < terrain.size() and other < terrain.size()
  require not terrain.is_sea(land)
  claim terrain.touches(land, other) == are_side_by_side(land, other)
  claim if terrain.touches(land, other) {
    (distance(center(land), center(other)) - spacing).abs() < 0.001
  }

  if terrain.touches(land, other) {
    (dx, dy) = (center(land).x - center(other).x, center(land).y - center(other).y)
    prove are_side_by_side(land, other)
    prove (2.9999 < dx.abs() < 3.0001 and dy.abs() < 0.0001)
      or (1.4999 < dx.abs() < 1.5001 and 2.598 < dy.abs() < 2.5982)
  }
}

pub spec fn are_side_by_side(a: Cell, b: Cell) -> Bool {
  down = (Int(position(a).0) - position(b).0).abs()
  across = (Int(position(a).1) - position(b).1).abs()
  (down == 0 and across == 2) or (down == 1 and across == 1)
}
