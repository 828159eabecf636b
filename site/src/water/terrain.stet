// The ground that water runs over, as a honeycomb of cells that each have a height.
//
// Cells are numbered in reading order, in rows of `stride + 1` and `stride` cells by turns. So a
// cell's six neighbors are always the same steps away in the list, whichever row it's in.
//
//     0   1   2   3
//       4   5   6        With a stride of 3, cell 5 touches 1, 2, 4, 6, 8 and 9.
//     7   8   9  10

pub type Cell = u32

// In centimeters above the sea. A cell at 0 is sea, and any other is land.
pub type Height = u32

// A drawn lake's bed is below all other land, so the rain fills the whole of it.
pub const lake_bed: Height = 1

// The first cell is always sea, so that water has somewhere to go.
pub data Terrain { stride: u16, heights: List<Height> }
  where stride >= 2 and 1 <= heights.size <= Cell.max_value() and heights[0] == 0

pub fn Terrain.size(self) -> Cell { Cell(@heights.size) }

pub fn Terrain.is_sea(self, cell: Cell) -> Bool { @heights[cell] == 0 }

pub spec fn Terrain.touches(self, a: Int, b: Int) -> Bool {
  gap = (a - b).abs()
  gap == 1 or gap == @stride or gap == @stride + 1
}

// Where a neighbor would be off the map, the cell itself stands in for it.
pub fn Terrain.neighbors(self, cell: Cell) -> [Cell; 6] {
  require cell < @size()
  claim every other in result { other < @size() and (other == cell or @touches(cell, other)) }
  claim every other in 0..@size() {
    if @touches(cell, other) { result.has(other) }
  }

  stride = Int(@stride)
  [
    @step(cell, 1), @step(cell, stride + 1), @step(cell, stride),
    @step(cell, -1), @step(cell, -stride - 1), @step(cell, -stride),
  ]
}

fn Terrain.step(self, cell: Cell, offset: Int) -> Cell {
  other = Int(cell) + offset
  if 0 <= other < @size() { Cell(other) } else { cell }
}
