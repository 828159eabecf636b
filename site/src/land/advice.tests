import ../doodles { box, island, stroke }
import ../sketch { Pen }
import ./shape

test "a ridge or a valley is explained if it's all under water that was drawn" {
  (sketch, pen) = (island([box(:water, 400, 250, 560, 390)]), each(Pen.ridge, Pen.valley))
  expect on_drawing(sketch, stroke(pen, [(450, 320), (500, 320)]))
    == "That stroke is under a lake. Draw a coast round it to bring it up."
  expect on_drawing(sketch, stroke(pen, [(50, 320), (100, 320)]))
    == "That stroke is under the sea. Draw a coast round it to bring it up."
  expect on_drawing(sketch, stroke(pen, [(50, 320), (450, 320)])) is none
}

test "a coast that makes no land is explained" {
  drawn = each(
    box(:coast, 4, 200, 30, 400),
    box(:coast, 400, 300, 409, 309),
    stroke(:coast, [(200, 200), (300, 201), (400, 199), (500, 200)]),
  )
  sketch = Sketch { seed: 1, strokes: [] }
  expect drawn.encloses_anything() and shape.terrain_for(sketch.plus(drawn)).heights.max() == 0
  expect on_drawing(sketch, drawn) is not none
}
