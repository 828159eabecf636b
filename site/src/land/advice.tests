import math { tau }
import random
import vectors { vec2 }
import ../doodles { box, island, stroke, wide_island }
import ../map/atlas { Atlas }
import ../rulers { cell }
import ../samples
import ../sketch { Dot, Pen }
import ../water/drainage { Drainage }
import ./shape

test "a ridge or a valley is explained if it's all under water that was drawn" {
  (sketch, pen) = (island([box(:water, 400, 250, 560, 390)]), each(Pen.ridge, Pen.valley))
  expect on_drawing(sketch, stroke(pen, [(450, 320), (500, 320)]))
    == "That stroke is under a lake. Draw a coast round it to bring it up."
  expect on_drawing(sketch, stroke(pen, [(50, 320), (100, 320)]))
    == "That stroke is under the sea. Draw a coast round it to bring it up."
  expect on_drawing(sketch, stroke(pen, [(50, 320), (450, 320)])) is none
}

test "a coast that makes no land is explained" {
  drawn = each(
    box(:coast, 4, 200, 30, 400),
    box(:coast, 400, 300, 409, 309),
    stroke(:coast, [(200, 200), (300, 201), (400, 199), (500, 200)]),
  )
  sketch = Sketch { seed: 1, strokes: [] }
  expect drawn.encloses_anything() and shape.terrain_for(sketch.plus(drawn)).heights.max() == 0
  expect on_drawing(sketch, drawn) is some(text) and text.contains("open water")
}

test "in a lake that ridges hold, Coast raises no island, and sends you to Ridge, which does" {
  dots = List.filled_by(
    37,
    at => Dot.near(vec2(480.0, 320.0) + sheet.toward(tau * F64(at) / 36.0) * 100.0),
  )
  (sketch, islet) = (wide_island([Stroke { pen: :ridge, dots }]), box(:coast, 460, 300, 500, 340))
  expect on_drawing(sketch, islet) is some(text)
    and text.contains("Ridge raises an island")
    and not text.contains("open water")
  for (drawn, is_flooded) in [(islet, true), (stroke(:ridge, [(480, 320)]), false)] {
    expect Drainage(shape.terrain_for(sketch.plus(drawn))).is_lake(cell(480.0, 320.0)) == is_flooded
  }
}

test "a Coast in a lake gets advice that suits why it made no land" {
  set_time_limit(120s)
  held = samples.example()
  expect on_drawing(held, stroke(:coast, [(620, 235), (660, 235), (660, 270), (620, 270)]))
    == "That made no new land. Coast fills only sea or drawn water. In a lake that ridges hold, Ridge raises an island."

  widened = held.plus(stroke(:water, [(561, 204), (641, 204), (641, 274), (561, 274)]))
  expect on_drawing(widened, stroke(:coast, [(586, 224), (616, 224), (616, 254), (586, 254)]))
    == "That made no new land, as the lake is too deep there. Ridge raises an island inside your loop."

  drawn = wide_island([stroke(:water, [(250, 180), (700, 180), (700, 460), (250, 460)])])
  expect on_drawing(drawn, stroke(:coast, [(500, 300), (508, 300), (508, 308), (500, 308)]))
    == "That made no new land. Draw a wider loop. In a lake that ridges hold, Ridge raises an island inside it."
}

// The strokes are small and near the left of the sheet, where there's margin, sea, land and a lake.
test "a loop by the coast is explained just when it doesn't do its job" {
  set_time_limit(120s)
  sketch = Sketch { strokes: [box(:coast, 90, 120, 400, 520), box(:water, 150, 200, 300, 400)] }
  expect 5 <= try_loops(sketch, 0, 200, 300) <= 35
}

// These cross dry land, a lake that ridges hold, and water that was drawn in that lake. There,
// Coast's advice has to point to Ridge.
test "a loop in a lake that ridges hold is explained just when it doesn't do its job" {
  set_time_limit(120s)
  expect 5
    <= try_loops(samples.example().plus(box(:water, 561, 204, 641, 274)), 520, 200, 225)
    <= 35
}

// Checks the advice on each of 40 loops against the finished maps, and counts those that got any.
fn try_loops(sketch: Sketch, least_left: Int, span: Int, top: Int) -> Int {
  before = Atlas.of(sketch)
  var dice = random.new(1), explained = 0
  for _ in 0..40 {
    left = least_left + dice.below(span)
    dots = List.filled_by(4, _ => (u16(left + dice.below(30)), u16(top + dice.below(30))))
    drawn = stroke(if dice.chance(0.5) { :coast } else { :water }, dots)
    (advice, after) = (on_drawing(sketch, drawn), Atlas.of(sketch.plus(drawn)))
    (wetter, drier) = if drawn.pen == :coast { (before, after) } else { (after, before) }
    works =
      drier.water.routes.order.any(at => drier.water.is_dry(at) and not wetter.water.is_dry(at))
    expect (advice is none) == works

    // Whatever the rule, a loop that leaves the lines on the map as they were isn't met by silence.
    expect advice is not none or (after.coasts, after.shores) != (before.coasts, before.shores)
    text = advice else continue
    expect text.contains(if drawn.pen == :coast { "no new land" } else { "no new water" })
    if drawn.pen == :coast and before.water.is_lake(sheet.cell_at(drawn.dots[0].point())) {
      expect text.contains("Ridge raises an island")
    }

    explained += 1
  }

  explained
}
