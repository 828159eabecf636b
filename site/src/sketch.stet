// What the mapmaker has drawn. It's all that is saved, since the map follows from it.
import json { Json }
import math
import unicode
import vectors { vec2 }
import ./sheet { Point }

// A point of a stroke, in whole units so that it's short to save.
pub data Dot { x: u16, y: u16 } where x <= 960 and y <= 640
pub Dot is Json

// A stroke that runs off the sheet goes along its edge.
pub fn Dot.near(point: Point) -> Dot {
  Dot {
    x: u16(point.x.round().to_int_clamped(0, 960)),
    y: u16(point.y.round().to_int_clamped(0, 640)),
  }
}

pub fn Dot.point(self) -> Point { vec2(F64(@x), F64(@y)) }

// A loop is closed for the mapmaker, and acts on all that's inside it.
pub table Pen | is_loop: Bool {
  coast       | true
  water       | true
  ridge       | false
  valley      | false
}

pub Pen is Json

pub data Stroke { pen: Pen, dots: List<Dot> } where dots.size >= 1
pub Stroke is Json

// Without this gap between dots, a hand that trembles in one place would pile up a mountain.
const least_step = 4.0

// A smaller loop than this would fall between the cells.
const least_area = 40.0

const eraser_reach = 20.0

pub fn Stroke.extend_to(edit self, point: Point) {
  dot = Dot.near(point)
  if sheet.distance(@dots[@dots.size - 1].point(), dot.point()) >= least_step { @dots.push(dot) }
}

// A loop's points end where they began.
pub fn Stroke.points(self) -> List<Point> {
  var points = @dots.map(dot => dot.point())
  if @pen.is_loop { points.push(@dots[0].point()) }
  points
}

pub fn Stroke.segments(self) -> List<(Point, Point)> {
  points = @points()
  List.filled_by(points.size - 1, at => (points[at], points[at + 1]))
}

// Points all along the stroke, with no more than a cell between them.
pub fn Stroke.path(self) -> List<Point> {
  var points: List<Point> = [@dots[0].point()]
  for (from, to) in @segments() {
    steps = (sheet.distance(from, to) / sheet.spacing).ceil().to_int_clamped()
    for step in 1..=steps { points.push(from.mix(to, F64(step) / F64(steps))) }
  }

  points
}

// A tap or a straight line has nothing inside it.
pub fn Stroke.encloses_anything(self) -> Bool {
  start = @dots[0].point()
  math.sum_of(@segments(), ((from, to)) => (from - start).cross(to - start).abs() / 2.0)
    >= least_area
}

pub table Kind | label: Str {
  river        | "River"
  lake         | "Lake"
  peak         | "Peak"
  town         | "Town"
  region       | "Region"
}

pub Kind is Json

pub const longest_name = 40

pub type Spelling = Text
  where it.char_count() <= longest_name
    and not unicode.trim(it).is_empty()
    and not it.chars.any(is_control)

fn is_control(letter: Char) -> Bool { Int(letter) is 0..=0x1f | 0x7f..=0x9f }

// This is none for a blank. A tab or the like can be pasted, and counts as a space.
pub fn spelling_of(typed: Str) -> Spelling? {
  require typed.char_count() <= longest_name

  Spelling.of(unicode.trim(unicode.split_where(typed, is_control).join(" ")))
}

// A town or a region is at its pin. Any other name is for the nearest thing of its kind.
pub data Name { kind: Kind, text: Spelling, pin: Dot }
pub Name is Json

// The seed picks the small bumps of the ground and the coast, and the made-up names. If the title
// is blank, the map makes one up. The oldest name comes first.
pub data Sketch { title: Text = "", seed: u32 = 0, strokes: List<Stroke>, names: List<Name> = [] }
pub Sketch is Json

pub fn Sketch.plus(self, stroke: Stroke) -> Sketch {
  Sketch { ..self, strokes: @strokes + [stroke] }
}

// This is all that the ground and the water are made from.
pub fn Sketch.unnamed(self) -> Sketch { Sketch { ..self, names: [] } }

// What the mapmaker did, in a form that can also be done to a sketch that another tab has changed.
pub type Edit = draw(Stroke) | erase(Stroke) | retitle(Text) | name(Naming)

pub type Naming = add(Name) | rename(Name, Spelling) | move(Name, Dot) | remove(Name)

pub fn Sketch.after(self, made: Edit) -> Sketch {
  // Naming changes nothing but names, and nothing else changes a name.
  claim if made is :name(_) { result.unnamed() == @unnamed() } else { result.names == @names }

  match made {
    :draw(stroke) => @plus(stroke)
    :erase(stroke) => @without(stroke)
    :retitle(title) => Sketch { ..self, title }
    :name(naming) => Sketch { ..self, names: names_after(@names, naming) }
  }
}

fn names_after(take names: List<Name>, naming: Naming) -> List<Name> {
  match naming {
    :add(name) => names.push(name)
    :rename(name, text) => if find(names, name) is some(age) {
      names[age].text = text
    } else {
      // Another tab has taken it away, and what was typed here mustn't be lost.
      names.push(Name { ..name, text })
    }
    :move(name, pin) => if find(names, name) is some(age) { names[age].pin = pin }
    :remove(name) => if names.find(name) is some(age) { _ = names.remove(age) }
  }

  names
}

// Another tab may have renamed it.
fn find(names: [Name], name: Name) -> Size? {
  names.find(name) else names.find_where(other => other.kind == name.kind and other.pin == name.pin)
}

// Of strokes that are just alike, the eraser is over the last.
fn Sketch.without(self, stroke: Stroke) -> Sketch {
  index = @strokes.find_last_where(other => other == stroke) else return self
  Sketch { ..self, strokes: @strokes[..index] + @strokes[index + 1..] }
}

// The position of the nearest stroke, if any is within the eraser's reach.
pub fn Sketch.stroke_near(self, point: Point) -> Size? {
  var nearest: Size? = none, least = eraser_reach
  for index, stroke in @strokes {
    for place in stroke.path() {
      gap = sheet.distance(place, point)
      if gap <= least { (nearest, least) = (index, gap) }
    }
  }

  nearest
}
