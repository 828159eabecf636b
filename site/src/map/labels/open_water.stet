// Finds a place for a large lake's name that's level, and wholly on its water.
import vectors { vec2 }
import ../../sheet { Point }
import ../nameable { Nameable, Thing }
import ./label { Label, least_gap, letter_height }
import ./room { Room }

// How much wider and taller than the name a stretch of water has to be. The search asks for less
// each time, so a name only hugs the shore if it has to.
const spare_water = [16.0, 6.0, 0.0]

// The sheet is cut into upright strips, half a cell wide, so that no cell's side is inside one.
const strip_width = sheet.spacing / 2.0
const strip_count = 2 * sheet.stride

// The first of the name's `usual` places that will do, or else the nearest to the first of them.
pub fn place(nameable: Nameable, lake: Thing, usual: [Label], room: Room) -> Label? {
  wanted = usual[0]
  size = vec2(wanted.width, letter_height)
  for label in usual {
    if is_under(nameable, lake, label.middle, size) and room.fits(label) { return label }
  }

  taken = room.placed.flat_map(other => other.spine())
  for spare in spare_water {
    found = middles(nameable, lake, size + vec2(spare, spare), taken, least_gap)
    for middle in found.sorted_by(it => (it - wanted.middle).length_squared()) {
      label = Label { ..wanted, middle }
      if room.fits(label) { return label }
    }
  }

  none
}

fn strip_at(x: F64) -> Int { (x / strip_width).floor().to_int_clamped(0, strip_count - 1) }

// Whether the lake is under all of a box of this size.
fn is_under(nameable: Nameable, lake: Thing, middle: Point, size: Point) -> Bool {
  half = size / 2.0
  sheet.all_under(middle - half, middle + half, cell => nameable.is_in_lake(cell, lake))
}

// The middles of boxes that are all on the lake, and whose midlines are over `gap` from each
// obstacle. Trying each box in turn would take seconds on a wide lake, so this sweeps along lines.
fn middles(
  nameable: Nameable,
  lake: Thing,
  size: Point,
  obstacles: [Point],
  gap: F64,
) -> List<Point> {
  var low = vec2(sheet.width, sheet.height), high = vec2(0.0, 0.0)
  for cell in nameable.lakes[lake.cell].cells {
    (low, high) = (low.min(sheet.center(cell)), high.max(sheet.center(cell)))
  }

  near = obstacles.filter(point => sheet.distance(point, point.max(low).min(high)) <= 2.0 * gap)

  // A box that just fills its strips would end on the shore.
  needed = (size.x / strip_width).floor().to_int_clamped() + 1
  var found = List<Point>()
  for y in lines(near, gap).filter(y => low.y < y < high.y) {
    is_blocked = blocked_strips(y, near, gap)
    var open = 0
    for strip in strip_at(low.x) - 1..=strip_at(high.x) {
      middle = vec2((F64(strip) + 0.5) * strip_width, y)
      is_open = not is_blocked[strip] and is_under(nameable, lake, middle, vec2(0.0, size.y))
      open = if is_open { open + 1 } else { 0 }
      if open >= needed {
        found.push(middle - vec2(F64(needed - 1) * strip_width / 2.0, 0.0))
      }
    }
  }

  found
}

// A name covers the fewest rows when it's midway between two, but its only room may be just above
// or below an obstacle.
fn lines(obstacles: [Point], gap: F64) -> List<F64> {
  clear = gap + 0.01
  List.filled_by(sheet.rows, row => (F64(row) + 0.5) * sheet.row_height)
    + obstacles.chunks_by(point => point.y).flat_map(run => [run[0].y - clear, run[0].y + clear])
}

// Whether each strip of the level line at `y` comes within `gap` of an obstacle.
fn blocked_strips(y: F64, obstacles: [Point], gap: F64) -> List<Bool> {
  var is_blocked = List.filled(strip_count, false)
  for point in obstacles {
    down = point.y - y
    if down.abs() > gap { continue }
    across = (gap * gap - down * down).sqrt()
    is_blocked[strip_at(point.x - across)..strip_at(point.x + across) + 1].fill(true)
  }

  is_blocked
}
