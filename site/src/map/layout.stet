// Where the title, the scale and the compass go, so that names can keep clear of them.
import vectors { vec2 }
import ../sheet { Point }

// This is the left end of the title's baseline.
pub const title_start: Point = vec2(34.0, sheet.height - 60.0)
pub const title_height = 27.0
pub const widest_title = 420.0

pub const scale_corner: Point = vec2(38.0, sheet.height - 48.0)
pub const ten_km = 10.0 / sheet.km_per_step * sheet.spacing

pub const compass_middle: Point = vec2(sheet.width - 66.0, 80.0)

// The boxes take in the scale's figures, and the compass's N.
pub fn distance_to_ornament(point: Point, title_width: F64) -> F64 {
  title = distance_to_box(point - title_start, vec2(0.0, -title_height), vec2(title_width, 7.0))
  scale = distance_to_box(point - scale_corner, vec2(-4.0, 0.0), vec2(5.0 * ten_km + 16.0, 18.0))
  compass = distance_to_box(point - compass_middle, vec2(-36.0, -50.0), vec2(36.0, 36.0))
  min(title, min(scale, compass))
}

fn distance_to_box(point: Point, top_left: Point, bottom_right: Point) -> F64 {
  sheet.distance(point, point.max(top_left).min(bottom_right))
}
