// Turns the sketch's loops into land and sea.
import vectors { vec2 }
import ../sheet { Point }
import ../sketch { Sketch, Stroke }
import ../water/terrain { Cell }
import ./field { Field }
import ./plan { Plan }

// How far a coast may wander from the line that was drawn.
const wander = 16.0

// Loops are kept this far inside the sheet, so that its edge is always sea.
const margin = wander + 16.0

// `dryness` is above 0 where land was drawn, and passes smoothly through 0 at the shore. `inland`
// counts the steps to the sea. Water that's cut off from the sea isn't sea, so it's inland too.
pub data Coast { dryness: Field, plan: Plan, inland: Field }

pub fn Coast.of(sketch: Sketch) -> Coast {
  var drawn = field.flat(-1.0)
  for stroke in sketch.strokes {
    if stroke.pen.is_loop {
      fill(
        edit drawn,
        roughened(stroke, sketch.seed),
        if stroke.pen == :coast { 1.0 } else { -1.0 },
      )
    }
  }

  dryness = field.blurred(drawn, 0.6)
  planned = Plan.of(dryness)
  Coast { inland: steps_from(planned.zones.map(zone => zone == :sea)), plan: planned, dryness }
}

// Fills all that a loop winds round, so one that overlaps its own start has no hole there.
fn fill(edit drawn: Field, corners: [Point], value: F64) {
  segments = List.filled_by(corners.size, at => (corners[at], corners[(at + 1) % corners.size]))
  for row in 0..u16(sheet.rows) {
    y = F64(row) * sheet.row_height
    crossings = segments
      .filter(((from, to)) => (from.y <= y) != (to.y <= y))
      .map(
        ((from, to)) => (
          from.mix(to, (y - from.y) / (to.y - from.y)).x,
          if from.y < to.y { 1 } else { -1 },
        )
      )
    if crossings.is_empty() { continue }
    for cell in sheet.first_in_row(row)..sheet.first_in_row(row + 1) {
      turns = crossings.sum(((x, turn)) => if x < sheet.center(cell).x { turn } else { 0 })
      if turns != 0 { drawn[cell] = value }
    }
  }
}

// Gives a smooth hand-drawn line its coves and headlands.
fn roughened(stroke: Stroke, seed: u32) -> List<Point> {
  // Water may go right to the edge, or it would leave a sliver of any land that was held back.
  inset = if stroke.pen == :coast { margin } else { 0.0 }
  stroke.path().map(drawn => {
    point = drawn.max(vec2(inset, inset)).min(vec2(sheet.width - inset, sheet.height - inset))
    point + vec2(field.noise(point, seed, 80.0, 5), field.noise(point, seed -% 1, 80.0, 5)) * wander
  })
}

// How many steps each cell is from the nearest of the marked ones.
pub fn steps_from(is_marked: [Bool]) -> Field {
  var steps = field.of(cell => if is_marked[cell] { 0.0 } else { F64(sheet.stride) })
  first = Cell(sheet.stride + 1)
  for cell in first..Cell(sheet.cell_count) {
    for step in field.axes { steps[cell] = min(steps[cell], steps[cell - step] + 1.0) }
  }

  for cell in reverse 0..Cell(sheet.cell_count) - first {
    for step in field.axes { steps[cell] = min(steps[cell], steps[cell + step] + 1.0) }
  }

  steps
}
