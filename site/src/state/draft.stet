// The stroke that's under the pen. It isn't part of the sketch until the pen is lifted.
import ../sheet { Point }
import ../sketch { Dot, Pen, Stroke }

pub var stroke: Stroke? = none

pub fn begin(pen: Pen, point: Point) { @stroke = Stroke { pen, dots: [Dot.near(point)] } }

pub fn extend_to(point: Point) {
  if edit @stroke is some(stroke) { stroke.extend_to(point) }
}

pub fn drop() { @stroke = none }
