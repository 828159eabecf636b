// The tool in the mapmaker's hand, and what happens as it's pressed, moved and lifted.
import worker
import widgets/toasts
import ../land/advice
import ../sheet { Point }
import ../sketch { Pen, Sketch, Stroke }
import ./draft
import ./naming
import ./rain
import ./studio

// Four of the tools do the same job, each with its own pen.
pub type Job = draw(Pen) | erase | name | rain

pub table Tool | label: Str | keys: Str | job: Job {
  coast        | "Coast"    | "c"       | :draw(:coast)
  water        | "Water"    | "w"       | :draw(:water)
  ridge        | "Ridge"    | "r"       | :draw(:ridge)
  valley       | "Valley"   | "v"       | :draw(:valley)
  erase        | "Erase"    | "e"       | :erase
  name         | "Name"     | "n"       | :name
  rain         | "Rain"     | "d"       | :rain
}

pub table hint(tool: Tool) -> Str {
  :coast  => "Draw a loop to make land. Overlap the coast to add a headland."
  :water  => "Draw a loop across the coast to cut a bay, or inland to dig a lake."
  :ridge  => "Drag across the land to raise mountains. Go over them again to make them higher."
  :valley => "Drag to wear the ground down. Cut through a ridge to let a lake out."
  :erase  => "These are the strokes that make the map. Press one to rub it out."
  :name   => "Press a spot to name what’s there, or to mark a town. Drag a town or a region to move it."
  :rain   => "Press anywhere to drop rain, and watch it find the sea. Try both sides of a ridge."
}

pub var tool = Tool.ridge

pub const usual_reach = 8.0

pub type Device = keys | pointer(id: Int)

var pressed_by: Device? = none

// What's holding the tool down. A pen comes up whenever its stroke is dropped.
pub live holder: Device? = if @tool.job is :draw(_) and draft.stroke is none {
  none
} else {
  @pressed_by
}

// While one device holds the tool, any other is ignored, such as a resting palm.
fn is_ignored(device: Device) -> Bool { @holder is some(holder) and holder != device }

// This is none while the hand is off the map.
pub var position: Point? = none

// The stroke that the eraser is over.
pub live doomed: Size? = if @tool == :erase and @position is some(point) {
  studio.sketch.stroke_near(point)
} else {
  none
}

pub fn pick_up(next: Tool) {
  interrupt()
  @tool = next
}

// A pointer can take over from the keys, or a stray Space would shut it out.
// `reach` is how far the press may miss a town by.
pub fn press(device: Device, point: Point, reach: F64 = usual_reach) {
  if is_ignored(device) and @holder != :keys { return }
  @pressed_by = device
  @position = point
  match @tool.job {
    :draw(pen) => draft.begin(pen, point)
    :erase => {}
    :name => press_to_name(device, point, reach)
    :rain => rain.fall_on(point)
  }
}

fn press_to_name(device: Device, point: Point, reach: F64) {
  // A pointer may slip a little without dragging, but the keys only move when they're meant to.
  naming.press(point, reach, slack: if device == :keys { 0.0 } else { reach / 2.0 })

  // With nothing to drag, one press of a key opens the box.
  if device == :keys and naming.grip?.movable is none { lift(device) }
}

pub fn move_to(device: Device, point: Point) {
  if is_ignored(device) { return }
  @position = point
  if @holder is none { return }
  match @tool.job {
    :draw(_) => draft.extend_to(point)
    :erase => {}
    :name => naming.drag_to(point)
    :rain => rain.fall_on(point)
  }
}

pub fn move_away(device: Device) {
  if not is_ignored(device) { @position = none }
}

pub fn lift(device: Device) {
  if @holder != device { return }
  @pressed_by = none
  match @tool.job {
    :draw(_) => if draft.stroke is some(stroke) { finish(stroke) }
    :erase => if @doomed is some(index) { studio.apply(:erase(studio.sketch.strokes[index])) }
    :name => naming.lift()
    :rain => {}
  }
}

fn finish(stroke: Stroke) {
  if stroke.pen.is_loop and not stroke.encloses_anything() {
    draft.drop()
    toasts.show("Hold and drag all the way round an area, as if with a lasso.")
    return
  }

  advise(studio.sketch, stroke)
  studio.apply(:draw(stroke))
}

// This can't ask the map, which may be behind the sketch.
action advise(before: Sketch, stroke: Stroke) {
  queue if running

  found = await worker.run(() => advice.on_drawing(before, stroke))
  if (found else advice.on_drawing(before, stroke)) is some(text) { toasts.show(text) }
}

pub fn cancel(device: Device) {
  if @holder == device { interrupt() }
}

pub fn interrupt() {
  @pressed_by = none
  naming.let_go()
  draft.drop()
}
