// What makes a picture into a map: its frame, title, scale and compass.
import browser
import math { tau }
import ../map/layout { ten_km, title_start, widest_title }
import ../sheet { Point, toward }
import ./brush { Brush, add_line, fill, ink, paper, stroke }
import ./lettering { typeface }

const title_font: Text = "italic {layout.title_height}px {typeface}"

pub fn title_width(brush: Brush, title: Str) -> F64 {
  brush.font = title_font
  min(brush.measure_text(title).width, widest_title)
}

pub fn paint(brush: Brush, title: Str) {
  paint_frame(brush)
  brush.fill_style = ink
  brush.font = title_font
  brush.text_align = :left

  // A pale edge keeps the title clear if there's land under it.
  brush.stroke_style = "{paper}88"
  brush.line_width = 4
  brush.stroke_text(title, title_start.x, title_start.y, max_width: widest_title)
  brush.fill_text(title, title_start.x, title_start.y, max_width: widest_title)

  brush.font = "11px {typeface}"
  brush.text_align = :center
  paint_scale(brush, layout.scale_corner)
  paint_compass(brush, layout.compass_middle)
}

fn paint_frame(brush: Brush) {
  trace_border(brush, 0.0)
  stroke(brush, paper, 24.0)
  brush.save()
  brush.line_join = :miter
  brush.line_cap = :butt
  trace_border(brush, 10.0)
  stroke(brush, ink, 4.4)
  brush.set_line_dash([20.0, 20.0])
  stroke(brush, paper, 2.8)
  brush.restore()
}

fn trace_border(brush: Brush, inset: F64) {
  brush.begin_path()
  brush.rect(inset, inset, sheet.width - 2.0 * inset, sheet.height - 2.0 * inset)
}

fn paint_scale(brush: Brush, corner: Point) {
  for block in 0..5 {
    brush.begin_path()
    brush.rect(corner.x + F64(block) * ten_km, corner.y, ten_km, 4.5)
    fill(brush, if block % 2 == 0 { ink } else { paper })
    stroke(brush, ink, 0.7)
  }

  brush.fill_style = ink
  brush.fill_text("0", corner.x, corner.y + 17.0)
  brush.fill_text("50 km", corner.x + 5.0 * ten_km, corner.y + 17.0)
}

fn paint_compass(brush: Brush, middle: Point) {
  for radius in [21.0, 24.0] {
    brush.begin_path()
    brush.arc(middle.x, middle.y, radius, 0, tau)
    stroke(brush, ink, 0.6)
  }

  // The four short points come first, so that they lie under the long ones.
  for eighth in [1, 3, 5, 7, 0, 2, 4, 6] {
    angle = tau * F64(eighth) / 8.0
    tip = middle + toward(angle) * (if eighth % 2 == 0 { 36.0 } else { 21.0 })
    for (turn, color) in [(-tau / 8.0, paper), (tau / 8.0, ink)] {
      brush.begin_path()
      add_line(brush, [middle, middle + toward(angle + turn) * 7.0, tip, middle])
      fill(brush, color)
      stroke(brush, ink, 0.6)
    }
  }

  brush.fill_style = ink
  brush.fill_text("N", middle.x, middle.y - 41.0)
}
