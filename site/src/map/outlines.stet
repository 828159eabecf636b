// Traces the lines where a field crosses 0, for coasts, lake shores and contours.
import ../land/field { Field }
import ../sheet { Point, compass }
import ../water/terrain { Cell }

// A closed line.
pub type Outline = List<Point>

// Goes round each region that's above `level`, and each hole in one. No such region may touch the
// edge of the sheet.
pub fn above(values: Field, level: F64) -> List<Outline> {
  var is_traced = List.filled(values.size, false), outlines = List<Outline>()
  for cell in 0..Cell(values.size - 1) {
    if values[cell] > level >= values[cell + 1] and not is_traced[cell] {
      outlines.push(smoothed(follow(values, level, i32(cell), edit is_traced)))
    }
  }

  outlines
}

pub fn around(is_inside: fn(Cell) -> Bool) -> List<Outline> {
  above(field.of(cell => if is_inside(cell) { 1.0 } else { -1.0 }), 0.0).map(smoothed)
}

// Walks with one foot inside and one outside, from the east side of `start` until it's back there.
fn follow(values: Field, level: F64, start: i32, edit is_traced: List<Bool>) -> Outline {
  var points = List<Point>(), inside = start, heading: u8 = 0
  loop {
    if heading == 0 { is_traced[inside] = true }
    outside = inside + compass[heading]
    share = (values[inside] - level) / (values[inside] - values[outside])
    points.push(sheet.center(Cell(inside)).mix(sheet.center(Cell(outside)), share))

    ahead = inside + compass[(heading + 1) % 6]
    if values[ahead] > level {
      (inside, heading) = (ahead, (heading + 5) % 6)
    } else {
      heading = (heading + 1) % 6
    }

    if inside == start and heading == 0 { return points }
  }
}

fn smoothed(points: Outline) -> Outline {
  size = points.size
  List.filled_by(
    size,
    at => points[(at + size - 1) % size].mix(points[(at + 1) % size], 0.5).mix(points[at], 0.5),
  )
}
