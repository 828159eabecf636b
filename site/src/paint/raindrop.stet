// Paints a raindrop on its way to the sea.
import browser
import math { pi, tau }
import ../map/journey { Journey }
import ../sheet { Point }
import ./brush { Brush, add_line, fill, stroke, trace_outlines }

const trail = "#c8321e"

pub fn paint(brush: Brush, journey: Journey, progress: F64) {
  trace_outlines(brush, journey.catchment)
  fill(brush, "{trail}22")
  stroke(brush, "{trail}99", 0.8)

  here = journey.point_at(progress)
  brush.begin_path()
  add_line(brush, journey.points)
  stroke(brush, "#ffffffcc", 4.4)
  brush.begin_path()
  add_line(brush, journey.points[..=journey.step_at(progress)])
  brush.line_to(here.x, here.y)
  stroke(brush, trail, 2.2)

  paint_ring(brush, journey.points[0])
  for crossing in journey.crossings() { paint_ring(brush, crossing.outlet) }
  paint_drop(brush, here)
}

fn paint_ring(brush: Brush, middle: Point) {
  brush.begin_path()
  brush.arc(middle.x, middle.y, 3.2, 0, tau)
  fill(brush, "white")
  stroke(brush, trail, 1.6)
}

fn paint_drop(brush: Brush, middle: Point) {
  brush.begin_path()
  brush.move_to(middle.x, middle.y - 13.0)
  brush.arc(middle.x, middle.y, 6.5, -pi / 6.0, 7.0 * pi / 6.0)
  brush.close_path()
  fill(brush, "#1c7fe0")
  stroke(brush, "white", 1.8)
}
