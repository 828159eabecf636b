import ../doodles { cell, island, stroke }

fn height_at(sketch: Sketch, x: F64, y: F64) -> F64 { fit(sketch, Coast.of(sketch))[cell(x, y)] }

const ridge = stroke(:ridge, [(300, 320), (660, 320)])

test "the ground falls away on both sides of a ridge" {
  sketch = island([ridge])
  (ground, side) = (fit(sketch, Coast.of(sketch)), each(-1.0, 1.0))
  heights = [0.0, 20.0, 60.0, 170.0, 260.0].map(away => ground[cell(480.0, 320.0 + side * away)])
  expect heights[0] > 900.0
    and heights[0] > heights[1] > heights[2] > heights[3] > heights[4] == 0.0
}

test "every stroke over a ridge makes it higher" {
  times = each(0, 1, 2, 20)
  before = height_at(island(List.filled(times, ridge)), 480.0, 320.0)
  expect before < height_at(island(List.filled(times + 1, ridge)), 480.0, 320.0) <= ceiling + 1.0
}

test "scrubbing back along a ridge counts as a second stroke" {
  scrubbed = height_at(island([stroke(:ridge, [(300, 320), (660, 320), (300, 320)])]), 480.0, 320.0)
  expect scrubbed.is_near(height_at(island([ridge, ridge]), 480.0, 320.0), 1.0)
}

test "a dab makes a hill, and a valley cuts a pass" {
  plain = height_at(island([]), 480.0, 320.0)
  expect height_at(island([stroke(:ridge, [(480, 320)])]), 480.0, 320.0) > plain + 300.0
  pass = height_at(island([ridge, stroke(:valley, [(480, 250), (480, 400)])]), 480.0, 320.0)
  expect 0.0 < pass < height_at(island([ridge]), 480.0, 320.0) / 2.0
}
