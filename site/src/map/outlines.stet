// Traces the lines where a field crosses 0, for coasts, lake shores and contours.
import ../land/field { Field }
import ../sheet { Point, compass }
import ../water/terrain { Cell }

// A closed line.
pub type Outline = List<Point>

// Goes round each region that's above `level`, and each hole in one. No such region may touch the
// edge of the sheet.
pub fn above(values: Field, level: F64) -> List<Outline> {
  var is_traced = List.filled(values.size, false), outlines = List<Outline>()
  for cell in 0..Cell(values.size - 1) {
    if values[cell] > level >= values[cell + 1] and not is_traced[cell] {
      outlines.push(smoothed(follow(at => values[at], level, i32(cell), edit is_traced)))
    }
  }

  outlines
}

pub fn around(is_inside: fn(Cell) -> Bool) -> List<Outline> {
  above(field.of(cell => if is_inside(cell) { 1.0 } else { -1.0 }), 0.0).map(smoothed)
}

// Goes round each set of cells that have the same `owners`, if `is_wanted` says so of that owner.
// It's far quicker than calling `around` for each.
pub fn around_each(owners: [Cell], is_wanted: fn(Cell) -> Bool) -> List<Outline> {
  var is_traced = List.filled(owners.size, false), outlines = List<Outline>()
  for cell in 0..Cell(owners.size - 1) {
    owner = owners[cell]
    if owner == owners[cell + 1] or is_traced[cell] or not is_wanted(owner) { continue }
    line =
      follow(at => if owners[at] == owner { 1.0 } else { -1.0 }, 0.0, i32(cell), edit is_traced)
    outlines.push(smoothed(smoothed(line)))
  }

  outlines
}

// Walks with one foot inside and one outside, from the east side of `start` until it's back there.
fn follow(value_at: fn(i32) -> F64, level: F64, start: i32, edit is_traced: List<Bool>) -> Outline {
  var points = List<Point>(), inside = start, heading: u8 = 0
  loop {
    if heading == 0 { is_traced[inside] = true }
    outside = inside + compass[heading]
    share = (value_at(inside) - level) / (value_at(inside) - value_at(outside))
    points.push(sheet.center(Cell(inside)).mix(sheet.center(Cell(outside)), share))

    ahead = inside + compass[(heading + 1) % 6]
    if value_at(ahead) > level {
      (inside, heading) = (ahead, (heading + 5) % 6)
    } else {
      heading = (heading + 1) % 6
    }

    if inside == start and heading == 0 { return points }
  }
}

fn smoothed(points: Outline) -> Outline {
  size = points.size
  List.filled_by(
    size,
    at => points[(at + size - 1) % size].mix(points[(at + 1) % size], 0.5).mix(points[at], 0.5),
  )
}
