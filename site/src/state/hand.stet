// The tool in the mapmaker's hand, and what happens as it's pressed, moved and lifted.
import ../sheet { Point }
import ../sketch { Pen }
import ./studio

pub table Tool | label: Str | keys: Str | pen: Pen? {
  coast        | "Coast"    | "c"       | :coast
  water        | "Water"    | "w"       | :water
  ridge        | "Ridge"    | "r"       | :ridge
  valley       | "Valley"   | "v"       | :valley
}

pub table hint(tool: Tool) -> Str {
  :coast  => "Draw a loop to make land. Overlap the coast to add a headland."
  :water  => "Draw a loop across the coast to cut a bay, or inland to dig a lake."
  :ridge  => "Drag across the land to raise mountains. Go over them again to make them higher."
  :valley => "Drag to wear the ground down. Cut through a ridge to let a lake out."
}

pub var tool = Tool.ridge

pub fn pick_up(next: Tool) {
  interrupt()
  @tool = next
}

pub fn press(point: Point) {
  if @tool.pen is some(pen) { studio.begin_stroke(pen, point) }
}

pub fn move_to(point: Point) { studio.extend_stroke(point) }

pub fn lift() { studio.finish_stroke() }

pub fn interrupt() { studio.drop_stroke() }
