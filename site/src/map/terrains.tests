// Maps that the tests make straight from heights, with no sketch and no erosion.
import ../sheet { Point }
import ../water/terrain { Cell, Height, Terrain }
import ./atlas { Atlas }

// The edge of the sheet is sea, and each of the `changes` sets one cell. Heights are in
// centimeters.
pub fn from_heights(changes: [(Cell, Height)], height_at: fn(Point) -> Height) -> Atlas {
  var heights = List.filled_by(sheet.cell_count, at => {
    if sheet.is_on_edge(Cell(at)) { Height(0) } else { height_at(sheet.center(Cell(at))) }
  })

  for (at, height) in changes { heights[at] = height }
  Atlas.of_terrain(Terrain { stride: sheet.stride, heights }, 0)
}

// A plain at 100 m, with these cells at other heights.
pub fn plain_with(changes: [(Cell, Height)]) -> Atlas { from_heights(changes, _ => 10_000) }

// A plain at 100 m with a hollow in it, which spills over a gap at `outlet` into a ditch to the
// east.
pub fn basin(outlet: Cell, is_hollow: fn(Point) -> Bool) -> Atlas {
  var ditch = List<(Cell, Height)>(), at = outlet
  while not sheet.is_on_edge(at) {
    ditch.push((at, 9_000 - (at - outlet)))
    at += 1
  }

  from_heights(ditch, point => if is_hollow(point) { 5_000 } else { 10_000 })
}
