// The map, and over it a clear sheet for whatever moves.
import browser
import ../paint/brush
import ../paint/chart
import ../paint/highlight
import ../paint/pencil
import ../paint/raindrop
import ../state/draft
import ../state/easel
import ../state/hand
import ../state/letters
import ../state/naming
import ../state/rain
import ../state/studio
import ../state/survey

// Whether the overlay has something that has to pass under the names.
live has_trail = rain.has_fallen or naming.chosen is not none

pub view Canvases() {
  task paint_map {
    restart on survey.map, easel.look, studio.title, letters.shown_labels

    await next_draw()
    map = survey.map else return
    paper = brush.on_blank(document.element("canvas#map"))
    chart.paint_ground(paper, map.atlas.value, easel.look, letters.inked)
    chart.paint_lettering(paper, letters.shown_marks, letters.shown_labels, studio.title)
  }

  // This copy is never shown, since each layer on the screen slows every frame of a stroke.
  task copy_lettering {
    run while @has_trail
    restart on letters.shown_marks, letters.shown_labels, studio.title

    spare = brush.on_blank(document.element("canvas#lettering"))
    chart.paint_lettering(spare, letters.shown_marks, letters.shown_labels, studio.title)
  }

  task paint_overlay {
    restart on draft.stroke,
      studio.sketch,
      survey.map,
      easel.look,
      hand.tool,
      hand.doomed,
      rain.journey,
      rain.progress,
      naming.chosen,
      naming.grip

    await next_draw()
    overlay = brush.on_blank(document.element("canvas#overlay"))
    if rain.journey is some(journey) { raindrop.paint(overlay, journey, rain.progress) }
    if naming.chosen is some(offer) and survey.map is some(map) {
      highlight.paint(overlay, map.atlas.value, offer)
    }

    if @has_trail {
      brush.print_over_paint(overlay, document.element("canvas#lettering"))
    }

    if hand.tool == :erase {
      pencil.paint_all(overlay, studio.sketch.strokes, hand.doomed)
    }

    if draft.stroke is some(stroke) { pencil.paint_draft(overlay, stroke) }
    if naming.grip is some(grip) and grip.movable is some(movable) {
      pin = grip.to.map(to => movable.pin_after_drag(grip.from, to).point())
      highlight.paint_ring(overlay, pin else movable.place)
    }
  }

  <canvas id="map" width="1920" height="1280" role="img" aria-label="The map"></canvas>
  <canvas id="lettering" width="1920" height="1280" hidden></canvas>
  <canvas id="overlay" width="1920" height="1280" aria-hidden="true"></canvas>
}
