// Drawing with a mouse, a finger or a pen.
import vectors { vec2 }
import ../sheet { Point }
import ../state/hand

fn point_of(event: PointerEvent) -> Point { vec2(event.x, event.y) * (sheet.width / event.width) }

// A finger is as wide on a phone, where the map is small.
fn reach_of(event: PointerEvent) -> F64 {
  if event.touch { 14.0 * sheet.width / event.width } else { hand.usual_reach }
}

// A mouse's pointerdown waits for its mousedown, since only that can be told from the rest of a
// double-click.
var unconfirmed: PointerEvent? = none

pub fn go_down(event: PointerEvent) {
  @unconfirmed = none
  if event.touch or event.pen { press(event) } else { @unconfirmed = event }
}

pub fn confirm_mouse() {
  if @unconfirmed.take() is some(event) { press(event) }
}

fn press(event: PointerEvent) {
  if event.button == 0 {
    hand.press(:pointer(event.id), point_of(event), reach_of(event))
  }
}

pub fn move(event: PointerEvent) { hand.move_to(:pointer(event.id), point_of(event)) }

pub fn go_up(event: PointerEvent) { hand.lift(:pointer(event.id)) }

pub fn leave(event: PointerEvent) { hand.move_away(:pointer(event.id)) }

pub fn cancel(event: PointerEvent) { hand.cancel(:pointer(event.id)) }
