// Writes the names on the map.
import browser
import math { tau }
import ../map/labels/label { Label, capital_spacing, letter_height }
import ../map/labels/marks { Mark }
import ../sheet { Point }
import ../sketch { Kind }
import ./brush { Brush, fill, ink, paper, stroke }

pub const typeface =
  `"Iowan Old Style", "Palatino Linotype", Palatino, Georgia, "Liberation Serif", serif`

pub fn paint(brush: Brush, marks: [Mark], labels: [Label]) {
  for mark in marks {
    if mark.kind == :town { mark_town(brush, mark.point) } else { mark_summit(brush, mark.point) }
  }

  for label in labels { write(brush, label) }
}

fn mark_town(brush: Brush, middle: Point) {
  brush.begin_path()
  brush.arc(middle.x, middle.y, 3.4, 0, tau)
  fill(brush, paper)
  stroke(brush, ink, 0.9)
  brush.begin_path()
  brush.arc(middle.x, middle.y, 1.9, 0, tau)
  fill(brush, ink)
}

fn mark_summit(brush: Brush, top: Point) {
  brush.begin_path()
  brush.move_to(top.x, top.y - 4.5)
  brush.line_to(top.x + 4.5, top.y + 3.0)
  brush.line_to(top.x - 4.5, top.y + 3.0)
  brush.close_path()
  fill(brush, ink)
  stroke(brush, paper, 0.8)
}

table style_of(kind: Kind) -> (Str, Str) {
  :river or :lake => ("italic", "#17496e")
  :peak           => ("normal", ink)
  :town           => ("bold", ink)
  :region         => ("normal", "#6e2f1c")
}

fn write(brush: Brush, label: Label) {
  (slant, color) = style_of(label.kind)
  brush.save()
  brush.translate(label.middle.x, label.middle.y)
  brush.rotate(label.along.y.atan2(label.along.x))
  brush.font = "{slant} {letter_height}px {typeface}"
  if label.kind == :region { brush.letter_spacing = "{capital_spacing}px" }
  brush.text_align = :center
  brush.text_baseline = :middle
  brush.stroke_style = "{paper}a8"
  brush.line_width = 2.6
  brush.stroke_text(label.text, 0, 0, max_width: label.width)
  brush.fill_style = color
  brush.fill_text(label.text, 0, 0, max_width: label.width)
  brush.restore()
}
