// Strokes for the tests to build their sketches from.
import vectors { vec2 }
import ./sheet
import ./sketch { Dot, Pen, Sketch, Stroke }
import ./water/terrain { Cell }

pub fn stroke(pen: Pen, dots: [(u16, u16)]) -> Stroke {
  Stroke { pen, dots: dots.map(((x, y)) => Dot { x, y }) }
}

pub fn box(pen: Pen, left: u16, top: u16, right: u16, bottom: u16) -> Stroke {
  stroke(pen, [(left, top), (right, top), (right, bottom), (left, bottom), (left, top)])
}

// An oblong island from (200, 120) to (760, 520), with these strokes on it.
pub fn island(strokes: List<Stroke>) -> Sketch {
  Sketch { strokes: [box(:coast, 200, 120, 760, 520)] + strokes }
}

pub fn cell(x: F64, y: F64) -> Cell { sheet.cell_at(vec2(x, y)) }
