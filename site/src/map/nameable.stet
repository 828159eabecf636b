// The rivers, lakes and peaks that the mapmaker can name, and which of them is nearest to a point.
// Only the greatest have a made-up name until then, and auto_named.stet picks those.
import ../sheet { Point }
import ../sketch { Kind }
import ../water/drainage { Drainage }
import ../water/lakes { Lake }
import ../water/rivers { Rivers }
import ../water/terrain { Cell }
import ./heights { is_hilltop }

// Five kilometers, which is how far a press or a pin reaches.
pub const reach = 5.0 / sheet.km_per_step * sheet.spacing

// In km², what a river has to drain and a lake has to cover.
const least_nameable_river = 50
const least_nameable_lake = 5

// A river is known by its last cell, a lake by its first, and a peak by its summit.
pub data Thing { kind: Kind, cell: Cell }

pub fn Thing.of_lake(lake: Lake) -> Thing { Thing { kind: :lake, cell: lake.cells[0] } }

// No lake has this for its first cell, since it's always sea.
const no_lake: Cell = 0

// `lakes` has each by its first cell, and `firsts` has that for each cell, or else `no_lake`. A
// list of plain numbers is quick to send from a worker.
pub type Nameable {
  pub readonly rivers: Rivers,
  pub readonly lakes: Map<Cell, Lake>,
  firsts: List<Cell>,
}

pub fn Nameable.of(water: Drainage, all_lakes: [Lake]) -> Nameable {
  claim result.rivers.are_true_of(water)

  var by_first = Map<Cell, Lake>(), firsts = List.filled(water.size(), no_lake)
  for lake in all_lakes {
    if lake.cells.size < least_nameable_lake { continue }
    for cell in lake.cells { firsts[cell] = lake.cells[0] }
    by_first[lake.cells[0]] = lake
  }

  Nameable { rivers: Rivers.of(water), lakes: by_first, firsts }
}

pub fn Nameable.river_through(self, land: Cell) -> Thing {
  Thing { kind: :river, cell: @rivers.ends[land] }
}

pub fn Nameable.lake_over(self, cell: Cell) -> Thing? {
  if @firsts[cell] == no_lake { none } else { Thing { kind: :lake, cell: @firsts[cell] } }
}

pub fn Nameable.is_in_lake(self, cell: Cell, lake: Thing) -> Bool { @firsts[cell] == lake.cell }

// The thing of this kind that can be pressed on this very cell.
fn Nameable.at(self, water: Drainage, kind: Kind, cell: Cell) -> Thing? {
  match kind {
    :river if water.is_dry(cell) and water.counts[cell] >= least_nameable_river =>
      @river_through(cell)
    :lake => @lake_over(cell)
    :peak if is_peak(water, cell) => Thing { kind, cell }
    else => none
  }
}

// Of summits that are just as high, the one that comes first on the sheet is the peak.
fn is_peak(water: Drainage, cell: Cell) -> Bool {
  is_hilltop(water, cell)
    and sheet.cells_within(sheet.center(cell), reach).all(
      other => water.ground(other) < water.ground(cell)
        or (water.ground(other) == water.ground(cell) and other >= cell)
    )
}

// A thing, and its cell that's nearest to the point that was asked about.
pub data Found { thing: Thing, spot: Cell }

// Of cells that are just as near, the one that comes first on the sheet wins.
pub fn Nameable.nearest(self, water: Drainage, kind: Kind, point: Point) -> Found? {
  sheet.cells_within(point, reach)
    .filter_map(spot => Found { thing: try @at(water, kind, spot), spot })
    .min_by(found => sheet.distance(sheet.center(found.spot), point))
}
