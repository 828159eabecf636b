// Writes the names on the map.
import browser
import ../map/atlas { Atlas }
import ../map/labels { Label, letter_height }
import ../sheet { Point }
import ./brush { Brush, fill, ink, paper, stroke }

pub const typeface =
  `"Iowan Old Style", "Palatino Linotype", Palatino, Georgia, "Liberation Serif", serif`

pub fn paint(brush: Brush, atlas: Atlas, title_width: F64) {
  for peak in atlas.places.peaks { mark_summit(brush, sheet.center(peak.cell)) }
  for label in labels.place(atlas, title_width) { write(brush, label) }
}

fn mark_summit(brush: Brush, top: Point) {
  brush.begin_path()
  brush.move_to(top.x, top.y - 4.5)
  brush.line_to(top.x + 4.5, top.y + 3.0)
  brush.line_to(top.x - 4.5, top.y + 3.0)
  brush.close_path()
  fill(brush, ink)
  stroke(brush, paper, 0.8)
}

fn write(brush: Brush, label: Label) {
  (slant, color) = if label.kind == :peak { ("normal", ink) } else { ("italic", "#17496e") }
  brush.save()
  brush.translate(label.middle.x, label.middle.y)
  brush.rotate(label.along.y.atan2(label.along.x))
  brush.font = "{slant} {letter_height}px {typeface}"
  brush.text_align = :center
  brush.text_baseline = :middle
  brush.stroke_style = "{paper}a8"
  brush.line_width = 2.6
  brush.stroke_text(label.text, 0, 0, max_width: label.width())
  brush.fill_style = color
  brush.fill_text(label.text, 0, 0, max_width: label.width())
  brush.restore()
}
