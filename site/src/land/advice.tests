import ../doodles { box, island, stroke }
import ../sketch { Pen }

test "a ridge or a valley is explained if it's all under water that was drawn" {
  (sketch, pen) = (island([box(:water, 400, 250, 560, 390)]), each(Pen.ridge, Pen.valley))
  expect on_drawing(sketch, stroke(pen, [(450, 320), (500, 320)]))
    == "That stroke is under a lake. Draw a coast round it to bring it up."
  expect on_drawing(sketch, stroke(pen, [(50, 320), (100, 320)]))
    == "That stroke is under the sea. Draw a coast round it to bring it up."
  expect on_drawing(sketch, stroke(pen, [(50, 320), (450, 320)])) is none
}
