// Tells the mapmaker why a stroke won't show on the map.
import ../sheet
import ../sketch { Sketch, Stroke }
import ./coast { Coast }

// This is none if the stroke will show.
pub fn on_drawing(sketch: Sketch, stroke: Stroke) -> Text? {
  before = Coast.of(sketch).plan.zones
  crossed = stroke.path().map(point => before[sheet.cell_at(point)])
  if stroke.pen.is_loop {
    if Coast.of(sketch.plus(stroke)).plan.zones != before { return none }
    return if stroke.pen == :water {
      "That made no new water. Draw a wider loop round some land."
    } else if crossed.has(:land) {
      // A lake that ridges hold lies on what was drawn as land.
      "That made no new land. Coast fills only sea or drawn water. In a lake that ridges hold, Ridge raises an island."
    } else {
      "That made no new land. Draw a wider loop round some open water, away from the frame."
    }
  }

  if crossed.has(:land) { return none }
  water = if crossed.has(:sea) { "the sea" } else { "a lake" }
  "That stroke is under {water}. Draw a coast round it to bring it up."
}
