// Strokes, names and sketches for the tests.
import random
import ./samples
import ./sheet
import ./sketch { Dot, Kind, Name, Pen, Sketch, Stroke }
import ./water/drainage { Drainage }

pub fn stroke(pen: Pen, dots: [(u16, u16)]) -> Stroke {
  Stroke { pen, dots: dots.map(((x, y)) => Dot { x, y }) }
}

pub fn box(pen: Pen, left: u16, top: u16, right: u16, bottom: u16) -> Stroke {
  stroke(pen, [(left, top), (right, top), (right, bottom), (left, bottom), (left, top)])
}

pub fn name(kind: Kind, text: Str, x: u16, y: u16) -> Name {
  Name { kind, text, pin: Dot { x, y } }
}

// An oblong island from (200, 120) to (760, 520), with these strokes on it.
pub fn island(strokes: List<Stroke>) -> Sketch {
  Sketch { strokes: [box(:coast, 200, 120, 760, 520)] + strokes }
}

// A larger one, from (100, 70) to (860, 570).
pub fn wide_island(strokes: List<Stroke>) -> Sketch {
  Sketch { strokes: [stroke(:coast, [(100, 70), (860, 70), (860, 570), (100, 570)])] + strokes }
}

// An island with fifteen drawn lakes, which is more than get a name.
pub fn lake_district() -> Sketch {
  island(List.filled_by(15, at => {
    (left, top) = (u16(250 + 100 * (at % 5)), u16(180 + 120 * (at / 5)))
    box(:water, left, top, left + 40, top + 40)
  }))
}

pub fn example_with(names: List<Name>) -> Sketch { Sketch { ..samples.example(), names } }

// The example, with Lake Elian drawn across the Isund.
pub fn example_with_lake() -> Sketch {
  samples.example().plus(stroke(:water, [(310, 270), (390, 270), (390, 320), (310, 320)]))
}

// Wild strokes of every pen, which reach the edges of the sheet.
pub fn scribbles(seed: Int) -> Sketch {
  var dice = random.new(seed), sketch = Sketch { ..island([]), seed: u32(seed) }
  for _ in 0..dice.between(1, 40) {
    dots = List.filled_by(dice.between(1, 12), _ => Dot {
      x: u16(40 * dice.below(25)),
      y: u16(40 * dice.below(17)),
    })

    sketch.strokes.push(Stroke { pen: Pen.all[dice.below(4)], dots })
  }

  sketch
}

// Two hundred names of every kind and length, which are pinned along the streams.
pub fn many_names(water: Drainage, seed: Int) -> List<Name> {
  streams = water.routes.order.filter(at => not water.is_sea(at) and water.counts[at] >= 50)
  var dice = random.new(seed)
  List.filled_by(200, age => Name {
    kind: Kind.all[age % 5],
    text: "{"Long Water ".repeat(if age % 11 == 0 { 3 } else { 0 })}Ea {age}",
    pin: Dot.near(sheet.center(streams[dice.below(streams.size)])),
  })
}
