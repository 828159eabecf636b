import ../rulers { cell }
import ../samples
import ../water/terrain { Height, Terrain }
import ./atlas { Atlas }
import ./tints

fn color_of(bytes: [u8], at: Cell) -> Color {
  vec3(F64(bytes[8 * at]), F64(bytes[8 * at + 1]), F64(bytes[8 * at + 2]))
}

// A round hill in the middle of the sheet, whose top is flat for 100 units, and this many meters
// high.
fn mesa(top: F64) -> Drainage {
  heights = List.filled_by(sheet.cell_count, at => {
    share = 2.0 - sheet.distance(sheet.center(Cell(at)), vec2(480.0, 320.0)) / 100.0
    Height((100.0 * top * share.clamp(0.0, 1.0)).to_int_clamped())
  })

  Drainage(Terrain { stride: sheet.stride, heights })
}

test "all the land that a named river drains has that river's color" {
  atlas = Atlas.of(samples.example())
  var tinted = 0
  for start in 0..atlas.water.size() {
    [.., mouth, _] = atlas.water.trip(start) else continue
    rank = atlas.auto_named.rivers.find_where(river => river.mouth == mouth) else continue
    expected = lit(tints.river_colors[rank], slope(atlas.water, start))
    expect (color_of(atlas.basin_wash, start) - expected).length() < 2.0
    tinted += 1
  }

  expect tinted == atlas.auto_named.rivers.sum(river => Int(river.count)) and tinted > 10_000
}

test "flat ground has the color of its height" {
  (top, color) = each(
    (350.0, vec3(220.0, 217.0, 166.0)),
    (1000.0, vec3(222.0, 192.0, 142.0)),
    (5000.0, vec3(250.0, 248.0, 244.0)),
  )
  expect color_of(by_height(mesa(top)), cell(480.0, 320.0)) == color
}

test "a hill is lit on its north and west, and shaded on its south and east" {
  bytes = pixels(mesa(2000.0), _ => vec3(150.0, 150.0, 150.0))
  (east, south) = each((150.0, 0.0), (0.0, 150.0))
  expect color_of(bytes, cell(480.0 - east, 320.0 - south)).x > 160.0
  expect color_of(bytes, cell(480.0 + east, 320.0 + south)).x < 140.0
}
