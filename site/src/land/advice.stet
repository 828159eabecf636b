// Tells the mapmaker why a stroke won't show on the map.
import ../sheet
import ../sketch { Sketch, Stroke }
import ./coast { Coast }
import ./plan { Zone }
import ./shape

// This is none if the stroke will show.
pub fn on_drawing(sketch: Sketch, stroke: Stroke) -> Text? {
  match stroke.pen {
    :coast => if has_more_dry_land(sketch.plus(stroke), sketch) {
      none
    } else {
      on_idle_coast(sketch, stroke)
    }
    :water => if has_more_dry_land(sketch, sketch.plus(stroke)) {
      none
    } else {
      "That made no new water. Draw a wider loop round some land."
    }
    :ridge | :valley => {
      crossed = zones_under(stroke, sketch)
      if crossed.has(:land) { return none }
      water = if crossed.has(:sea) { "the sea" } else { "a lake" }
      "That stroke is under {water}. Draw a coast round it to bring it up."
    }
  }
}

// Whether any cell is dry on the first map and wet on the other. What was drawn can't tell, since
// a lake that ridges hold lies on what was drawn as land.
fn has_more_dry_land(sketch: Sketch, other: Sketch) -> Bool {
  (here, there) = (shape.dry_land(sketch), shape.dry_land(other))
  for cell, is_dry in here {
    if is_dry and not there[cell] { return true }
  }

  false
}

fn on_idle_coast(sketch: Sketch, stroke: Stroke) -> Text {
  crossed = zones_under(stroke, sketch)
  if Coast.of(sketch.plus(stroke)).plan.zones != Coast.of(sketch).plan.zones {
    "That made no new land, as the lake is too deep there. Ridge raises an island inside your loop."
  } else if crossed.has(:land) {
    "That made no new land. Coast fills only sea or drawn water. In a lake that ridges hold, Ridge raises an island."
  } else if crossed.has(:lake) {
    "That made no new land. Draw a wider loop. In a lake that ridges hold, Ridge raises an island inside it."
  } else {
    "That made no new land. Draw a wider loop round some open water, away from the frame."
  }
}

fn zones_under(stroke: Stroke, sketch: Sketch) -> List<Zone> {
  zones = Coast.of(sketch).plan.zones
  stroke.path().map(point => zones[sheet.cell_at(point)])
}
