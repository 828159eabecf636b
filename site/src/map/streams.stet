// The lines that rivers are inked along.
import vectors { vec2 }
import ../land/field
import ../sheet { Point }
import ../water/drainage { Drainage }
import ../water/terrain { Cell }

// Where water is drawn as passing through each cell. That's near its middle, but pulled into line
// with the cells above and below it, so that rivers don't show the honeycomb.
// It's two lists of numbers because those are far quicker to send from a worker than points are.
pub data Bends { xs: List<F64>, ys: List<F64> }

pub fn Bends.at(self, cell: Cell) -> Point { vec2(@xs[cell], @ys[cell]) }

// The atlas gives this the flood's drainage and not the finished map's, so that going straight
// across a lake doesn't tug at the streams on its shores.
pub fn Bends.of(water: Drainage) -> Bends {
  sources = fullest_branches(water)
  var bends = Bends {
    xs: field.of(cell => sheet.center(cell).x),
    ys: field.of(cell => sheet.center(cell).y),
  }

  for _ in 0..2 {
    for cell in water.routes.order {
      if water.is_sea(cell) or sources[cell] == cell { continue }
      between = bends.at(sources[cell]).mix(bends.at(water.downstream(cell)), 0.5)
      bend = sheet.center(cell).mix(between, 0.6)
      (bends.xs[cell], bends.ys[cell]) = (bend.x, bend.y)
    }
  }

  bends
}

// For each cell, the first of the neighbors that send it the most water. A spring has itself.
//
// This isn't `main_sources` in water/rivers.stet, and their answers differ on a lake and at its
// outlet. That says which river a cell is on, so it takes a whole lake as one branch, and crosses
// it toward the greatest stream. This only smooths the ink, which should line up with the thickest
// stroke that comes into the cell. Using that here would move the ink, and the names beside it.
fn fullest_branches(water: Drainage) -> List<Cell> {
  var sources = List.filled_by(water.size(), cell => Cell(cell))
  for cell in 0..water.size() {
    next = water.downstream(cell)
    if sources[next] == next or water.counts[cell] > water.counts[sources[next]] {
      sources[next] = cell
    }
  }

  sources
}

// How thickly a river is inked where it has drained this many cells.
pub fn ink_width(count: u32) -> F64 { 0.13 * F64(count).pow(0.4) }

// One cell's stretch of a river. One that's `on_open_water` is best left uninked: the lake would
// cover it, except where a great river rounds a headland and blots the shore.
pub data Reach { from: Point, to: Point, width: F64, on_open_water: Bool }

// A pool or a narrow neck doesn't count, since the river's ink may be wider than that.
fn is_on_open_water(water: Drainage, cell: Cell) -> Bool {
  water.is_lake(cell)
    and water.is_lake(water.downstream(cell))
    and water.terrain.neighbors(cell).count(other => water.is_lake(other)) >= 3
}

// Every stretch that drains at least `least_count` cells, and then the lesser ones among `named`.
pub fn reaches(water: Drainage, bends: Bends, least_count: u32, named: [Cell] = []) -> List<Reach> {
  var cells = List<Cell>()
  for cell in 0..water.size() {
    if not water.is_sea(cell) and water.counts[cell] >= least_count { cells.push(cell) }
  }

  cells.append(named.filter(cell => water.counts[cell] < least_count))
  cells.map(cell => Reach {
    from: bends.at(cell),
    to: bends.at(water.downstream(cell)),
    width: ink_width(water.counts[cell]),
    on_open_water: is_on_open_water(water, cell),
  })
}
