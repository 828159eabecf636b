// When a button goes away, the rest of a double-click or a double tap does nothing to whatever
// takes its place. Stet drops only the click, which is too late for the map, a slider or a field.
import browser
import vectors { Vec2, vec2 }

// The browser counts a finger's taps only as it lifts, so those are told by time and distance.
const tap_time = 500ms
const tap_pixels = 40.0

data Click { button: Element, place: Vec2<F64> }

// This is none unless the latest press was on a button.
var latest: Click? = none
var is_second_tap = false

// These hear each event before the element that it's for does.
pub fn listen() {
  document.on_pointerdown(event => hear_pointerdown(event), capture: true)
  document.on_touchstart(event => if @is_second_tap { drop(event) }, capture: true, passive: false)
  document.on_mousedown(event => hear_mousedown(event), capture: true)
  document.on_click(event => hear_click(event), capture: true)
}

fn hear_pointerdown(event: browser.PointerEvent) {
  @is_second_tap = event.pointer_type != "mouse"
    and expect_second_tap.running
    and vanished() is some(click)
    and (place_of(event) - click.place).length() < tap_pixels
  if @is_second_tap { drop(event) }
}

fn hear_mousedown(event: MouseEvent) {
  if is_second_click(event) { drop(event) } else { @latest = none }
}

fn hear_click(event: MouseEvent) {
  if is_second_click(event) { return drop(event) }
  button = event.target_element?.closest("button") else return
  @latest = Click { button, place: place_of(event) }
  expect_second_tap()
}

action expect_second_tap() {
  restart if running

  await sleep(tap_time)
}

// The latest click, if its button has gone.
fn vanished() -> Click? {
  click = try @latest
  if click.button.is_connected { none } else { click }
}

fn is_second_click(event: MouseEvent) -> Bool { event.detail > 1 and vanished() is not none }

fn place_of(event: MouseEvent) -> Vec2<F64> { vec2(event.client_x, event.client_y) }

fn drop(event: Event) {
  event.prevent_default()
  event.stop_propagation()
}
