// Chooses a color for each drainage basin.
import vectors { vec3 }
import ../water/drainage { Drainage }
import ../water/terrain { Cell }
import ./auto_named { River }
import ./wash { Color }

// A named river's basin has the color at its place in the list of rivers.
pub const river_colors: [Color; auto_named.most_rivers] = [
  vec3(240.0, 196.0, 104.0),
  vec3(226.0, 146.0, 132.0),
  vec3(150.0, 196.0, 130.0),
  vec3(188.0, 160.0, 208.0),
  vec3(238.0, 164.0, 100.0),
  vec3(116.0, 190.0, 166.0),
  vec3(232.0, 164.0, 192.0),
  vec3(200.0, 204.0, 104.0),
]

const lesser_colors: [Color; 4] = [
  vec3(232.0, 216.0, 180.0),
  vec3(204.0, 214.0, 184.0),
  vec3(228.0, 202.0, 192.0),
  vec3(208.0, 202.0, 208.0),
]

// The strips of shore that drain fewer cells than this are left bare.
const least_tinted_count = 30
const bare: Color = vec3(240.0, 234.0, 216.0)

// Each basin's color, by its mouth.
pub data Tints { colors: Map<Cell, Color> }

pub fn Tints.at(self, mouth: Cell) -> Color { @colors.get(mouth) else bare }

pub fn Tints.of(water: Drainage, mouths: [Cell], rivers: [River]) -> Tints {
  var colors = Map<Cell, Color>()
  for rank, river in rivers { colors[river.mouth] = river_colors[rank] }
  neighbors = borders(water, mouths)
  for mouth in coloring_order(neighbors) {
    if colors.has(mouth) { continue }
    beside = neighbors[mouth]
    unused = lesser_colors.first_where(color => not beside.any(other => colors.get(other) == color))
    colors[mouth] = unused else panic("at most two of its neighbors came before it")
  }

  Tints { colors }
}

// Puts each basin after no more than two of its neighbors. Basins all touch the one sea, so among
// any of them there's one that touches at most two of the rest, and that one can go last.
fn coloring_order(neighbors: Map<Cell, Set<Cell>>) -> List<Cell> {
  var waiting = Set.of(neighbors.keys()), order = List<Cell>()
  while not waiting.is_empty() {
    last = waiting.keys().first_where(mouth => neighbors[mouth].count(it => waiting.has(it)) <= 2)
      else panic("every basin touches the open sea")
    waiting.swap_remove(last)
    order.push(last)
  }

  order.reversed()
}

// For each basin that's large enough to tint, the others that it touches.
fn borders(water: Drainage, mouths: [Cell]) -> Map<Cell, Set<Cell>> {
  var found = Map<Cell, Set<Cell>>()
  for cell in 0..water.size() {
    mouth = mouths[cell]
    if water.is_sea(cell) or water.counts[mouth] < least_tinted_count { continue }
    for other in water.terrain.neighbors(cell) {
      if mouths[other] != mouth { found.get_or_insert(mouth, Set()).add(mouths[other]) }
    }
  }

  found
}
