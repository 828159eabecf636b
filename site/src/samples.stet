// Sketches to start from.
import math { tau }
import random
import vectors { vec2 }
import ./land/field
import ./sheet { Point }
import ./sketch { Dot, Pen, Sketch, Stroke }

pub fn example() -> Sketch {
  Sketch {
    seed: 7,
    strokes: [
      line(
        :coast,
        "96,300 130,214 206,176 250,110 350,84 440,112 520,78 640,70 742,112 772,176 852,214 874,300 820,352 838,430 770,492 690,488 640,440 596,462 590,536 490,572 400,540 352,470 270,452 232,396 140,380",
      ),
      line(:coast, "706,548 750,530 792,548 770,582 722,586"),
      line(:coast, "92,120 130,88 178,96 164,132 116,150"),
      line(:ridge, "190,270 250,218 330,184 420,196 500,180 580,146 670,150 730,210 780,280"),
      line(:ridge, "280,204 334,184 420,198 490,182"),
      line(:ridge, "340,186 400,194"),
      line(:ridge, "600,146 668,152 724,204"),
      line(:ridge, "500,184 530,250 570,304 640,318"),
      line(:ridge, "776,280 730,320 690,322"),
      line(:ridge, "736,330 760,420"),
      line(:ridge, "420,450 470,490 530,486"),
      line(:ridge, "330,190 318,260 290,330"),
      line(:ridge, "120,122 150,108"),
    ],
  }
}

// Reads points that are written as in SVG.
fn line(pen: Pen, points: Str) -> Stroke {
  var dots = List<Dot>()
  for pair in points.words() {
    (x, some(y)) = pair.cut(',') else panic("a point has two numbers")
    dots.push(Dot { x: number(x), y: number(y) })
  }

  Stroke { pen, dots }
}

fn number(digits: Str) -> u16 {
  u16(digits.to_int() else panic("a sample has whole numbers"))
}

const middle: Point = vec2(sheet.width / 2.0, sheet.height / 2.0 - 10.0)

// An oval, with bays and capes that the seed picks.
pub fn blank_island(seed: u32) -> Sketch {
  dots = List.filled_by(72, at => {
    outward = sheet.toward(tau * F64(at) / 72.0)
    reach = 1.0 + 0.36 * field.noise(outward, seed, 1.5, 3)
    Dot.near(middle + outward.times(vec2(335.0, 205.0)) * reach)
  })

  Sketch { seed, strokes: [Stroke { pen: :coast, dots }] }
}

// A blank island with one long range, which is higher in the middle and has a few spurs.
pub fn surprise(seed: u32) -> Sketch {
  var dice = random.new(seed), island = blank_island(seed)
  tilt = dice.float() - 0.5
  spine = ramble(edit dice, middle - sheet.toward(tilt) * 250.0, tilt, 20)
  island.strokes.extend([spine, Stroke { pen: :ridge, dots: spine.dots[6..13] }])
  for joint in [3, 8, 12, 17] {
    heading = tilt + (if dice.chance(0.5) { 0.25 } else { -0.25 }) * tau
    island.strokes.push(ramble(edit dice, spine.dots[joint].point(), heading, dice.between(3, 7)))
  }

  island
}

fn ramble(edit dice: random.Rng, start: Point, heading: F64, steps: Int) -> Stroke {
  var ridge = Stroke { pen: :ridge, dots: [Dot.near(start)] }, here = start, swerve = 0.0
  for _ in 0..steps {
    swerve = 0.8 * swerve + 1.3 * (dice.float() - 0.5)
    here += sheet.toward(heading + swerve) * 28.0
    ridge.dots.push(Dot.near(here))
  }

  ridge
}
