import codec
import sha256
import ../doodles { scribbles, stroke, wide_island }
import ../rulers { cell }
import ../samples
import ../sketch { Pen }

// This changes if any cell's height does, even by a centimeter.
fn digest(sketch: Sketch) -> Text {
  var bytes = List<u8>()
  for height in terrain_for(sketch).heights { bytes.put_be32(height) }
  codec.hex(sha256.sha256(bytes)[..6])
}

// People have saved sketches like these, so a digest may only change if their maps are meant to.
test "a sketch with no ridge after a valley keeps exactly its ground" {
  set_time_limit(120s)
  var sketches: List<Sketch> = [samples.example(), samples.surprise(3)]
  for seed in 0..10 {
    wild = scribbles(seed)
    sketches.push(Sketch { ..wild, strokes: wild.strokes.sorted_by(drawn => drawn.pen == :valley) })
  }

  expect sketches.map(digest) == [
    "ce24009f8fa8", "ae4ad0f7f0d9", "e2b080507ab6", "0e17fdade8d3", "a96929423e52", "01b038f90c82",
    "5f548b3090cf", "27a177cf1c9b", "1c8f4908dc7c", "eacb1beeea7a", "474cc97f47eb", "a1a5a368570c",
  ]
}

// The height of the island's middle in meters, once each pen has drawn the same line through it.
fn height_after(pens: [Pen]) -> Int {
  sketch = wide_island(pens.map(pen => stroke(pen, [(380, 320), (580, 320)])))
  erosion.meters(terrain_for(sketch).heights[cell(480.0, 320.0)]).round().to_int_clamped()
}

test "a valley wears down the plain, and a ridge that was drawn before it" {
  expect height_after([]) == 214
  expect height_after([:valley, :valley, :valley]) == 10
  expect height_after([:ridge]) == 1358
  expect height_after([:ridge, :valley]) == 488
  expect height_after([:ridge, :valley, :valley, :valley]) == 60
}

test "a ridge rises over the valleys that were drawn before it" {
  expect 1000 <= height_after([:valley, :valley, :valley, :ridge]) <= 1358
  expect height_after([:valley, :valley, :valley, :ridge, :ridge]) > 2000
  expect height_after([:ridge, :valley, :valley, :valley, :ridge]) > 1000
}
