// Paints the mapmaker's own strokes over the map.
import browser
import math { tau }
import ../sketch { Pen, Stroke }
import ./brush { Brush, add_line, fill, paper, stroke }

table color(pen: Pen) -> Str {
  :coast  => "#3d3226"
  :water  => "#1d5fa8"
  :ridge  => "#a3401e"
  :valley => "#2f7040"
}

fn paint(brush: Brush, drawn: Stroke, width: F64) {
  brush.begin_path()
  if drawn.dots is [dab] {
    brush.arc(dab.point().x, dab.point().y, width / 2.0, 0, tau)
  } else {
    add_line(brush, drawn.points())
  }

  stroke(brush, "{paper}b0", width + 2.0)
  stroke(brush, color(drawn.pen), width)
}

pub fn paint_all(brush: Brush, strokes: [Stroke], highlighted: Size?) {
  for drawn in strokes { paint(brush, drawn, 1.8) }
  if highlighted is some(index) { paint(brush, strokes[index], 6.0) }
}

// A loop is shaded, to show what it will take in when it's closed.
pub fn paint_draft(brush: Brush, drawn: Stroke) {
  paint(brush, drawn, 2.0)
  if drawn.pen.is_loop {
    fill(brush, if drawn.pen == :coast { "#d0d6a399" } else { "#9cc6d699" })
  }
}
