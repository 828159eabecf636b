// The tool in the mapmaker's hand, and what happens as it's pressed, moved and lifted.
import ../sheet { Point }
import ../sketch { Pen }
import ./rain
import ./studio

pub table Tool | label: Str | keys: Str | pen: Pen? {
  coast        | "Coast"    | "c"       | :coast
  water        | "Water"    | "w"       | :water
  ridge        | "Ridge"    | "r"       | :ridge
  valley       | "Valley"   | "v"       | :valley
  rain         | "Rain"     | "d"       | none
}

pub table hint(tool: Tool) -> Str {
  :coast  => "Draw a loop to make land. Overlap the coast to add a headland."
  :water  => "Draw a loop across the coast to cut a bay, or inland to dig a lake."
  :ridge  => "Drag across the land to raise mountains. Go over them again to make them higher."
  :valley => "Drag to wear the ground down. Cut through a ridge to let a lake out."
  :rain   => "Press anywhere to drop rain, and watch it find the sea. Try both sides of a ridge."
}

pub var tool = Tool.ridge
var is_pressed = false

pub fn pick_up(next: Tool) {
  interrupt()
  @tool = next
}

pub fn press(point: Point) {
  @is_pressed = true
  if @tool.pen is some(pen) { studio.begin_stroke(pen, point) }
  if @tool == :rain { rain.fall_on(point) }
}

pub fn move_to(point: Point) {
  if not @is_pressed { return }
  if @tool == :rain { rain.fall_on(point) } else { studio.extend_stroke(point) }
}

pub fn lift() {
  @is_pressed = false
  studio.finish_stroke()
}

pub fn interrupt() {
  @is_pressed = false
  studio.drop_stroke()
}
