import codec
import sha256
import ../doodles { scribbles }
import ../samples

// This changes if any cell's height does, even by a centimeter.
fn digest(sketch: Sketch) -> Text {
  var bytes = List<u8>()
  for height in terrain_for(sketch).heights { bytes.put_be32(height) }
  codec.hex(sha256.sha256(bytes)[..6])
}

// People have saved sketches like these, so a digest may only change if their maps are meant to.
test "a sketch with no ridge after a valley keeps exactly its ground" {
  set_time_limit(120s)
  var sketches: List<Sketch> = [samples.example(), samples.surprise(3)]
  for seed in 0..10 {
    wild = scribbles(seed)
    sketches.push(Sketch {
      ..wild,
      strokes: wild.strokes.sorted_by(stroke => stroke.pen == :valley),
    })
  }

  expect sketches.map(digest) == [
    "ce24009f8fa8", "ae4ad0f7f0d9", "e2b080507ab6", "0e17fdade8d3", "a96929423e52", "01b038f90c82",
    "5f548b3090cf", "27a177cf1c9b", "1c8f4908dc7c", "eacb1beeea7a", "474cc97f47eb", "a1a5a368570c",
  ]
}
