// The map, and over it a clear sheet for whatever moves.
import browser
import vectors { vec2 }
import ../paint/brush
import ../paint/chart
import ../paint/pencil
import ../paint/raindrop
import ../sheet { Point }
import ../state/easel
import ../state/hand
import ../state/rain
import ../state/studio
import ./keys

fn point_of(event: PointerEvent) -> Point { vec2(event.x, event.y) * (sheet.width / event.width) }

pub view Board() {
  task paint_map {
    restart on studio.atlas, easel.look, studio.title

    await next_draw()
    atlas = studio.atlas else return
    canvas = document.element("canvas#map")
    chart.paint(brush.on_blank(canvas), atlas.value, easel.look, studio.title)
  }

  task paint_overlay {
    restart on studio.draft, studio.sketch, hand.tool, hand.doomed, rain.journey, rain.progress

    await next_draw()
    canvas = document.element("canvas#overlay")
    overlay = brush.on_blank(canvas)
    if rain.journey is some(journey) { raindrop.paint(overlay, journey, rain.progress) }
    if hand.tool == :erase {
      pencil.paint_all(overlay, studio.sketch.strokes, hand.doomed)
    }

    if studio.draft is some(stroke) { pencil.paint_draft(overlay, stroke) }
  }

  <div
    id="board"
    role="application"
    tabindex="0"
    aria-label="Drawing board. {keys.map_hint}"
    on.keydown={keys.press_on_map(event)}
    on.blur={hand.interrupt()}
    aria-busy={studio.is_behind}
    on.pointerdown={if event.button == 0 { hand.press(:pointer(event.id), point_of(event)) }}
    on.pointermove={hand.move_to(:pointer(event.id), point_of(event))}
    on.pointerup={hand.lift(:pointer(event.id))}
    on.pointerleave={hand.move_away(:pointer(event.id))}
    on.pointercancel={hand.cancel(:pointer(event.id))}
  >
    <canvas id="map" width="1920" height="1280" role="img" aria-label="The map"></canvas>
    <canvas id="overlay" width="1920" height="1280" aria-hidden="true"></canvas>
    <span
      class="nib"
      style.left="{100.0 * keys.pen_point.x / sheet.width}%"
      style.top="{100.0 * keys.pen_point.y / sheet.height}%"
    ></span>
  </div>
}
