// The inks and the strokes that all of the painting shares.
import browser
import ../map/outlines { Outline }
import ../sheet { Point }

pub type Brush = CanvasRenderingContext2D

pub const ink = "#3d3226"
pub const paper = "#f4ecd6"
pub const river_ink = "#33709c"

// Returns a brush that works in the sheet's units, whatever the size of the canvas.
pub fn on_blank(canvas: HTMLCanvasElement) -> Brush {
  brush = canvas.get_context("2d") else panic("the page's canvases are 2D")
  brush.reset()
  scale = F64(canvas.width) / sheet.width
  brush.scale(scale, scale)
  brush.line_cap = :round
  brush.line_join = :round
  brush
}

pub fn add_line(brush: Brush, points: [Point]) {
  for at, point in points {
    if at == 0 { brush.move_to(point.x, point.y) }
    brush.line_to(point.x, point.y)
  }
}

pub fn trace_outlines(brush: Brush, outlines: [Outline]) {
  brush.begin_path()
  for outline in outlines {
    add_line(brush, outline)
    brush.close_path()
  }
}

pub fn stroke(brush: Brush, color: Str, width: F64) {
  brush.stroke_style = color
  brush.line_width = width
  brush.stroke()
}

pub fn fill(brush: Brush, color: Str) {
  brush.fill_style = color
  brush.fill()
}

// Lays a canvas over whatever has been painted so far, and leaves the rest clear.
pub fn print_over_paint(brush: Brush, layer: HTMLCanvasElement) {
  brush.save()
  brush.global_composite_operation = :source_atop
  brush.draw_image(layer, 0, 0, sheet.width, sheet.height)
  brush.restore()
}
