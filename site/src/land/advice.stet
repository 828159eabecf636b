// Tells the mapmaker why a stroke won't show on the map.
import ../sheet
import ../sketch { Sketch, Stroke }
import ./coast { Coast }

// This is none if the stroke will show.
pub fn on_drawing(sketch: Sketch, stroke: Stroke) -> Text? {
  if stroke.pen.is_loop { return none }
  before = Coast.of(sketch)
  if stroke.path().any(point => before.inland[sheet.cell_at(point)] > 0.0) { return none }
  "That stroke is under the sea. Draw a coast round it to bring it up."
}
