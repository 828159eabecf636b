// Tells the mapmaker why a stroke won't show on the map.
import ../sheet
import ../sketch { Sketch, Stroke }
import ./coast { Coast }

// This is none if the stroke will show.
pub fn on_drawing(sketch: Sketch, stroke: Stroke) -> Text? {
  if stroke.pen.is_loop { return none }
  before = Coast.of(sketch).plan.zones
  crossed = stroke.path().map(point => before[sheet.cell_at(point)])
  if crossed.has(:land) { return none }
  water = if crossed.has(:sea) { "the sea" } else { "a lake" }
  "That stroke is under {water}. Draw a coast round it to bring it up."
}
