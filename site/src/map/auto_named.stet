// Picks out the few great rivers, lakes and peaks that get a made-up name. The mapmaker can name
// many more, which nameable.stet finds.
import ../sheet
import ../water/drainage { Drainage }
import ../water/lakes { Lake }
import ../water/rivers { Rivers, course_above }
import ../water/terrain { Cell }
import ./heights { altitude, is_hilltop }
import ./nameable { Thing }
import ./names { Namer }

pub const most_rivers = 8
const most_lakes = 12
const most_peaks = 4

// In km², what a river has to drain and a lake has to cover.
pub const least_auto_named_river = 150
const least_auto_named_lake = 30

// A peak is the highest ground for this far around.
const peak_distance = 100.0

// `course` goes upstream from the mouth, taking the greater branch at each fork.
pub data River { name: Text, mouth: Cell, course: List<Cell>, count: u32 }
pub data NamedLake { name: Text, lake: Lake }
pub data Peak { name: Text, cell: Cell, meters: Int }

pub fn River.thing(self) -> Thing { Thing { kind: :river, cell: @mouth } }

pub fn NamedLake.thing(self) -> Thing { Thing.of_lake(@lake) }

pub fn Peak.thing(self) -> Thing { Thing { kind: :peak, cell: @cell } }

// The greatest of each kind comes first.
pub data AutoNamed { rivers: List<River>, lakes: List<NamedLake>, peaks: List<Peak> }

// Whether each named lake is a whole lake of this water, and each river has a real mouth's count.
pub spec fn AutoNamed.are_true_of(self, water: Drainage) -> Bool {
  (every named in @lakes { named.lake.is_true_of(water) }) and every river in @rivers {
    is_mouth(water, river.mouth) and river.count == water.counts[river.mouth]
  }
}

// `all_lakes` has the largest first.
pub fn AutoNamed.of(water: Drainage, network: Rivers, all_lakes: [Lake], seed: u32) -> AutoNamed {
  proved require network.are_true_of(water) and every lake in all_lakes { lake.is_true_of(water) }
  claim result.are_true_of(water)

  var namer = Namer { seed, taken: Set.of([names.island(seed)]) }
  AutoNamed {
    rivers: great_mouths(water).map(mouth => River {
      name: namer.name(:river, mouth),
      mouth,
      course: course_above(water, network.sources, mouth),
      count: water.counts[mouth],
    }),
    lakes: great_lakes(all_lakes)
      .map(lake => NamedLake { name: "Lake {namer.name(:lake, lake.outlet)}", lake }),
    peaks: summits(water).map(cell => Peak {
      name: "Mount {namer.name(:peak, cell)}",
      cell,
      meters: altitude(water, cell),
    }),
  }
}

fn cells_where(water: Drainage, is_wanted: fn(Cell) -> Bool) -> List<Cell> {
  List.filled_by(water.size(), cell => Cell(cell)).filter(cell => is_wanted(cell))
}

spec fn is_mouth(water: Drainage, cell: Cell) -> Bool {
  cell < water.size() and not water.is_sea(cell) and water.is_sea(water.downstream(cell))
}

fn great_mouths(water: Drainage) -> List<Cell> {
  claim every cell in result { is_mouth(water, cell) }

  var mouths =
    cells_where(water, cell => not water.is_sea(cell) and water.is_sea(water.downstream(cell)))
  mouths.retain(cell => water.counts[cell] >= least_auto_named_river)
  mouths.sort_by(cell => -Int(water.counts[cell]))
  mouths.truncate(most_rivers)
  mouths
}

fn great_lakes(all_lakes: [Lake]) -> List<Lake> {
  claim every lake in result { all_lakes.has(lake) }

  var found = all_lakes.filter(lake => lake.cells.size >= least_auto_named_lake)
  found.truncate(most_lakes)
  found
}

fn summits(water: Drainage) -> List<Cell> {
  tops =
    cells_where(water, cell => is_hilltop(water, cell)).sorted_by(cell => -Int(water.ground(cell)))
  var found = List<Cell>()
  for rank, top in tops {
    if found.size == most_peaks { break }
    if tops[..rank].all(
      higher => sheet.distance(sheet.center(higher), sheet.center(top)) > peak_distance
    ) {
      found.push(top)
    }
  }

  found
}
