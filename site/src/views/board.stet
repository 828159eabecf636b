// The part of the page that's drawn on, by a pointer or by the keys.
import ../sheet
import ../state/hand
import ../state/survey
import ./canvases { Canvases }
import ./keys
import ./pointer

pub view Board() {
  <div
    id="board"
    role="application"
    tabindex="0"
    aria-label="Drawing board. {keys.map_hint}"
    on.keydown={keys.press_on_map(event)}
    on.blur={hand.interrupt()}
    aria-busy={survey.is_behind}
    on.pointerdown={pointer.go_down(event)}
    on.mousedown={pointer.confirm_mouse()}
    on.pointermove={pointer.move(event)}
    on.pointerup={pointer.go_up(event)}
    // A tap ends in a click, which would land on the box that the tap has just opened.
    on.touchend={if hand.tool == :name { event.prevent_default() }}
    on.pointerleave={pointer.leave(event)}
    on.pointercancel={pointer.cancel(event)}
  >
    <Canvases/>
    <span
      class="nib"
      style.left="{100.0 * keys.pen_point.x / sheet.width}%"
      style.top="{100.0 * keys.pen_point.y / sheet.height}%"
    ></span>
  </div>
}
