// Sketches to start from.
import ./sketch { Dot, Pen, Sketch, Stroke }

pub fn example() -> Sketch {
  Sketch {
    seed: 7,
    strokes: [
      line(
        :coast,
        "96,300 130,214 206,176 250,110 350,84 440,112 520,78 640,70 742,112 772,176 852,214 874,300 820,352 838,430 770,492 690,488 640,440 596,462 590,536 490,572 400,540 352,470 270,452 232,396 140,380",
      ),
      line(:coast, "706,548 750,530 792,548 770,582 722,586"),
      line(:coast, "92,120 130,88 178,96 164,132 116,150"),
      line(:ridge, "190,270 250,218 330,184 420,196 500,180 580,146 670,150 730,210 780,280"),
      line(:ridge, "280,204 334,184 420,198 490,182"),
      line(:ridge, "340,186 400,194"),
      line(:ridge, "600,146 668,152 724,204"),
      line(:ridge, "500,184 530,250 570,304 640,318"),
      line(:ridge, "776,280 730,320 690,322"),
      line(:ridge, "736,330 760,420"),
      line(:ridge, "420,450 470,490 530,486"),
      line(:ridge, "330,190 318,260 290,330"),
      line(:ridge, "120,122 150,108"),
    ],
  }
}

// Reads points that are written as in SVG.
fn line(pen: Pen, points: Str) -> Stroke {
  var dots = List<Dot>()
  for pair in points.words() {
    (x, some(y)) = pair.cut(',') else panic("a point has two numbers")
    dots.push(Dot { x: number(x), y: number(y) })
  }

  Stroke { pen, dots }
}

fn number(digits: Str) -> u16 {
  u16(digits.to_int() else panic("a sample has whole numbers"))
}
