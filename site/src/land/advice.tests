import math { tau }
import random
import vectors { vec2 }
import ../doodles { box, cell, island, stroke, wide_island }
import ../sketch { Dot, Pen }
import ../water/drainage { Drainage }
import ../water/terrain { Height, lake_bed }
import ./shape

test "a ridge or a valley is explained if it's all under water that was drawn" {
  (sketch, pen) = (island([box(:water, 400, 250, 560, 390)]), each(Pen.ridge, Pen.valley))
  expect on_drawing(sketch, stroke(pen, [(450, 320), (500, 320)]))
    == "That stroke is under a lake. Draw a coast round it to bring it up."
  expect on_drawing(sketch, stroke(pen, [(50, 320), (100, 320)]))
    == "That stroke is under the sea. Draw a coast round it to bring it up."
  expect on_drawing(sketch, stroke(pen, [(50, 320), (450, 320)])) is none
}

test "a coast that makes no land is explained" {
  drawn = each(
    box(:coast, 4, 200, 30, 400),
    box(:coast, 400, 300, 409, 309),
    stroke(:coast, [(200, 200), (300, 201), (400, 199), (500, 200)]),
  )
  sketch = Sketch { seed: 1, strokes: [] }
  expect drawn.encloses_anything() and shape.terrain_for(sketch.plus(drawn)).heights.max() == 0
  expect on_drawing(sketch, drawn) is some(text) and text.contains("open water")
}

test "in a lake that ridges hold, Coast raises no island, and sends you to Ridge, which does" {
  dots = List.filled_by(
    37,
    at => Dot.near(vec2(480.0, 320.0) + sheet.toward(tau * F64(at) / 36.0) * 100.0),
  )
  (sketch, islet) = (wide_island([Stroke { pen: :ridge, dots }]), box(:coast, 460, 300, 500, 340))
  expect on_drawing(sketch, islet) is some(text)
    and text.contains("Ridge raises an island")
    and not text.contains("open water")
  for (drawn, is_flooded) in [(islet, true), (stroke(:ridge, [(480, 320)]), false)] {
    expect Drainage(shape.terrain_for(sketch.plus(drawn))).is_lake(cell(480.0, 320.0)) == is_flooded
  }
}

// The strokes are small and near the left of the sheet, where there's margin, sea, land and a lake.
test "a loop is explained just when it moves no shore" {
  set_time_limit(120s)
  sketch = Sketch { strokes: [box(:coast, 90, 120, 400, 520), box(:water, 150, 200, 300, 400)] }
  before = shores(sketch)
  var dice = random.new(1), explained = 0
  for _ in 0..40 {
    left = dice.below(200)
    dots = List.filled_by(4, _ => (u16(left + dice.below(30)), u16(300 + dice.below(30))))
    drawn = stroke(if dice.chance(0.5) { :coast } else { :water }, dots)
    is_explained = on_drawing(sketch, drawn) is not none
    expect is_explained == (shores(sketch.plus(drawn)) == before)
    explained += Int(is_explained)
  }

  expect 5 <= explained <= 35
}

// The finished ground, with all land cut down to one height.
fn shores(sketch: Sketch) -> List<Height> {
  shape.terrain_for(sketch).heights.map(height => min(height, lake_bed + 1))
}
