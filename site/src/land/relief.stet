// Fits a smooth landscape between the coast and the ridges. Heights here are in meters.
import ../sheet
import ../sketch { Sketch, Stroke }
import ../water/terrain { Cell }
import ./coast { Coast }
import ./field { Field, ramp }

// Each stroke adds a little less than the one before, so no mountain quite reaches this.
const ceiling = 9000.0

// A stroke's cross section is the sum of a few blurs of its line.
data Slope { reach: F64, height: F64 }

// A sharp crest stands on steep flanks, which stand on wide foothills.
const ridge_slopes = [
  Slope { reach: 1.6, height: 540.0 },
  Slope { reach: 6.0, height: 760.0 },
  Slope { reach: 20.0, height: 140.0 },
]

// These heights are shares, since a valley takes away a part of whatever is there.
const valley_slopes = [Slope { reach: 2.0, height: 0.7 }, Slope { reach: 7.0, height: 0.7 }]

// The sea is at 0, and all land is above it.
pub fn fit(sketch: Sketch, coast: Coast) -> Field {
  heights = sculpted(sketch, coast)
  field.of(cell => {
    if coast.inland[cell] == 0.0 { return 0.0 }

    // The ground dips toward water that was drawn inland.
    dug = heights[cell] * (0.1 + 0.9 * ramp(coast.dryness[cell], -0.7, 0.5))
    1.0 + ceiling * (1.0 - (-dug / ceiling).exp())
  })
}

// Each stroke works on the ground that those before it left, so a valley takes nothing from a later
// ridge. Strokes of one pen commute, so a run of them is spread all at once.
fn sculpted(sketch: Sketch, coast: Coast) -> Field {
  inland = field.blurred(coast.inland, 3.0)
  var heights = on_land(coast, cell => plains(cell, inland[cell], sketch.seed))
  roughness = on_land(coast, cell => crags(cell, sketch.seed))
  taper = on_land(coast, cell => ramp(coast.inland[cell], -1.0, 8.0))
  lines = sketch.strokes.filter(stroke => not stroke.pen.is_loop)
  for run in lines.chunks_by(stroke => stroke.pen) {
    if run[0].pen == :ridge {
      for cell, rise in spread(run, ridge_slopes) {
        heights[cell] += rise * roughness[cell] * taper[cell]
      }
    } else {
      for cell, wear in spread(run, valley_slopes) { heights[cell] *= (-wear).exp() }
    }
  }

  heights
}

fn on_land(coast: Coast, value_at: fn(Cell) -> F64) -> Field {
  field.of(cell => if coast.inland[cell] == 0.0 { 0.0 } else { value_at(cell) })
}

// Rolling country that rises away from the sea.
fn plains(cell: Cell, inland: F64, seed: u32) -> F64 {
  hills = field.noise(sheet.center(cell), seed +% 1, 150.0, 5)
  1.6 * inland + max(1.0 + 1.2 * hills, 0.0) * 90.0 * inland / (inland + 3.0)
}

// Breaks a ridge into peaks, spurs and passes.
fn crags(cell: Cell, seed: u32) -> F64 {
  point = sheet.center(cell)
  gullies = field.noise(point, seed +% 3, 52.0, 2).abs()
  1.2 + 0.25 * field.noise(point, seed +% 2, 60.0, 4) - 0.5 * gullies
}

fn spread(strokes: [Stroke], slopes: [Slope]) -> Field {
  line = ink(strokes)
  var total = field.flat(0.0)
  for slope in slopes {
    // A wider blur thins the line more, and this makes up for it.
    gain = slope.height * 2.0 * (slope.reach + 0.7)
    for cell, value in field.blurred(copy line, slope.reach) { total[cell] += gain * value }
  }

  total
}

// How much of a pen's line crosses each cell. Ink adds up, so going over a ridge again raises it,
// whether or not the pen was lifted.
fn ink(strokes: [Stroke]) -> Field {
  var amounts = field.flat(0.0)
  for stroke in strokes {
    // A dab counts as a short line, so that tapping builds a lone peak.
    if stroke.dots is [dab] { amounts[sheet.cell_at(dab.point())] += 4.0 }
    for (from, to) in stroke.segments() {
      length = sheet.distance(from, to)
      drops = length.ceil().to_int_clamped()
      for drop in 0..drops {
        point = from.mix(to, (F64(drop) + 0.5) / F64(drops))
        amounts[sheet.cell_at(point)] += length / F64(drops) / sheet.spacing
      }
    }
  }

  amounts
}
