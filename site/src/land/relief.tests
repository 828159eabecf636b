import ../doodles { box, island, scribbles, stroke }
import ../rulers { cell }
import ../sketch { Pen }

fn height_at(sketch: Sketch, x: F64, y: F64) -> F64 { fit(sketch, Coast.of(sketch))[cell(x, y)] }

const ridge = stroke(:ridge, [(300, 320), (660, 320)])

test "the ground falls away on both sides of a ridge" {
  sketch = island([ridge])
  (ground, side) = (fit(sketch, Coast.of(sketch)), each(-1.0, 1.0))
  heights = [0.0, 20.0, 60.0, 170.0, 260.0].map(away => ground[cell(480.0, 320.0 + side * away)])
  expect heights[0] > 900.0
    and heights[0] > heights[1] > heights[2] > heights[3] > heights[4] == 0.0
}

test "every stroke over a ridge makes it higher" {
  times = each(0, 1, 2, 20)
  before = height_at(island(List.filled(times, ridge)), 480.0, 320.0)
  expect before < height_at(island(List.filled(times + 1, ridge)), 480.0, 320.0) <= ceiling + 1.0
}

test "scrubbing back along a ridge counts as a second stroke" {
  scrubbed = height_at(island([stroke(:ridge, [(300, 320), (660, 320), (300, 320)])]), 480.0, 320.0)
  expect scrubbed.is_near(height_at(island([ridge, ridge]), 480.0, 320.0), 1.0)
}

test "a dab makes a hill, and a valley cuts a pass" {
  plain = height_at(island([]), 480.0, 320.0)
  expect height_at(island([stroke(:ridge, [(480, 320)])]), 480.0, 320.0) > plain + 300.0
  pass = height_at(island([ridge, stroke(:valley, [(480, 250), (480, 400)])]), 480.0, 320.0)
  expect 0.0 < pass < height_at(island([ridge]), 480.0, 320.0) / 2.0
}

// The heights as they'd be if mountains didn't level off.
fn unleveled(sketch: Sketch, coast: Coast) -> Field {
  fit(sketch, coast).map(height => -9000.0 * (1.0 - max(height - 1.0, 0.0) / 9000.0).ln())
}

// A ridge adds the same meters as it would to the plains, and a valley leaves the same share.
test "a stroke does to the ground before it just what it would do to bare plains" {
  set_time_limit(120s)
  wild = scribbles(each(0..12))
  pen = each(Pen.ridge, Pen.valley)
  at = wild.strokes.find_last_where(drawn => drawn.pen == pen) else return
  coast = Coast.of(Sketch { strokes: [box(:coast, 0, 0, 960, 640)] })
  (bare, worked) = (Sketch { strokes: [] }, Sketch { strokes: wild.strokes[..at] })
  (plain, alone) = (unleveled(bare, coast), unleveled(bare.plus(wild.strokes[at]), coast))
  before = unleveled(worked, coast)
  for place, after in unleveled(worked.plus(wild.strokes[at]), coast) {
    if coast.inland[place] == 0.0 { continue }
    if pen == :ridge {
      expect (after - before[place]).is_near(alone[place] - plain[place], 0.001)
    } else {
      expect after.is_near(before[place] * alone[place] / plain[place], 0.001)
    }
  }
}

test "it makes no difference to ridges and valleys when the loops were drawn" {
  set_time_limit(120s)
  (wild, are_last) = (scribbles(each(0..4)), each(false, true))
  moved = Sketch { ..wild, strokes: wild.strokes.sorted_by(drawn => drawn.pen.is_loop == are_last) }
  expect fit(moved, Coast.of(moved)) == fit(wild, Coast.of(wild))
}
