// The watercolor under the ink: a tint for each cell, lit from the northwest.
import vectors { Vec3, vec2, vec3 }
import ../land/erosion { meters }
import ../sheet { Point }
import ../water/drainage { Drainage }
import ../water/terrain { Cell }

// Red, green and blue, from 0 to 255.
pub type Color = Vec3<F64>

// The picture has two pixels across for each cell, so that every other row can be offset by one.
pub const pixels_across = 2 * sheet.stride + 1

const colors_by_height: [(F64, Color); 7] = [
  (0.0, vec3(190.0, 205.0, 152.0)),
  (200.0, vec3(208.0, 214.0, 163.0)),
  (500.0, vec3(232.0, 220.0, 170.0)),
  (1000.0, vec3(222.0, 192.0, 142.0)),
  (1700.0, vec3(196.0, 164.0, 132.0)),
  (2300.0, vec3(204.0, 192.0, 182.0)),
  (2900.0, vec3(250.0, 248.0, 244.0)),
]

const sunlight: Color = vec3(255.0, 250.0, 226.0)
const shadow: Color = vec3(74.0, 66.0, 88.0)

fn height_color(height: F64) -> Color {
  for at in 1..colors_by_height.size {
    ((low, below), (high, above)) = (colors_by_height[at - 1], colors_by_height[at])
    if height < high { return below.mix(above, (height - low) / (high - low)) }
  }

  colors_by_height[colors_by_height.size - 1].1
}

// Points uphill, and its length is the rise in meters over one cell.
fn slope(water: Drainage, cell: Cell) -> Point {
  [east, southeast, southwest, west, northwest, northeast] = water.terrain.neighbors(cell)
  (across, falling, rising) =
    (rise(water, west, east), rise(water, northwest, southeast), rise(water, southwest, northeast))
  vec2((2.0 * across + falling + rising) / 6.0, (falling - rising) / F64(12).sqrt())
}

fn rise(water: Drainage, from: Cell, to: Cell) -> F64 {
  meters(water.level(to)) - meters(water.level(from))
}

fn lit(color: Color, uphill: Point) -> Color {
  facing = (0.6 * uphill.x + 0.8 * uphill.y) / (uphill.length() + 70.0)
  if facing > 0.0 { color.mix(sunlight, 0.6 * facing) } else { color.mix(shadow, -0.62 * facing) }
}

pub fn by_height(water: Drainage) -> List<u8> {
  pixels(water, cell => height_color(meters(water.level(cell))))
}

// Four bytes for each pixel, which are red, green, blue and opacity.
pub fn pixels(water: Drainage, tint: fn(Cell) -> Color) -> List<u8> {
  var bytes = List.filled(4 * pixels_across * sheet.rows, u8(255)), before = tint(0)
  for cell in 0..water.size() {
    color = lit(tint(cell), slope(water, cell))
    if cell > 0 { put(edit bytes, 2 * cell - 1, color.mix(before, 0.5)) }
    put(edit bytes, 2 * cell, color)
    before = color
  }

  bytes
}

fn put(edit bytes: List<u8>, pixel: u32, color: Color) {
  bytes[4 * pixel] = u8(color.x.to_int_clamped(0, 255))
  bytes[4 * pixel + 1] = u8(color.y.to_int_clamped(0, 255))
  bytes[4 * pixel + 2] = u8(color.z.to_int_clamped(0, 255))
}
