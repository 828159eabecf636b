// A name as it's written on the map: how wide it is, and how near it comes to other things.
import unicode
import vectors { vec2 }
import ../../sheet { Point }
import ../../sketch { Kind }

pub const letter_height = 12.5

// A region's name is in capitals, with this much space after each.
pub const capital_spacing = 3.5

// The spines of two names don't come this near to each other.
pub const least_gap = 1.1 * letter_height

// A spine's points are never further apart than this. It's under `least_gap`, so no name can cross
// another between two of them.
const longest_spine_step = 11.5
const fewest_spine_steps = 12.0

// The width of an ordinary letter, for its height.
const usual_breadth = 0.52

// `along` is the direction that the text runs in, and has a length of 1. The text is squeezed to
// `width` if a font would make it wider. One of the mapmaker's has its `age`, which is its place in
// the sketch's names.
pub data Label {
  kind: Kind,
  text: Text,
  width: F64,
  age: Size? = none,
  middle: Point = vec2(0.0, 0.0),
  along: Point = vec2(1.0, 0.0),
}

// A made-up name is an ordinary mix of plain letters, so their average width is near enough.
// Measuring it as `mine` does would move names on the maps that people have already saved.
pub fn Label.made_up(kind: Kind, text: Str) -> Label {
  Label { kind, text, width: usual_breadth * letter_height * F64(text.char_count()) }
}

// The mapmaker's name may be all capitals, or in any script, so each character is measured.
pub fn Label.mine(kind: Kind, text: Str, age: Size) -> Label {
  (shown, spacing) = if kind == :region {
    (unicode.upper(text), capital_spacing)
  } else {
    ("{text}", 0.0)
  }

  var width = 0.0
  for letter in shown.chars { width += breadth(letter) * letter_height + spacing }
  Label { kind, text: shown, width, age }
}

// About how wide a character is, for its height. The last are Chinese, emoji and the like.
table breadth(letter: Char) -> F64 {
  ' ' or '.' or ',' or '\'' or 'i' or 'j' or 'l' or 'f' or 'r' or 't' or 'I' => 0.33
  'M' or 'W'              => 0.95
  'm' or 'w' or 'A'..='Z' => 0.72
  '!'..='~'               => usual_breadth
  '\u{80}'..='\u{2dff}'   => 0.65
  else                    => 1.0
}

// Points along the middle of the text, from one end to the other.
pub fn Label.spine(self) -> List<Point> {
  steps = max((@width / longest_spine_step).ceil(), fewest_spine_steps)
  List.filled_by(
    steps.to_int_clamped() + 1,
    at => @middle + @along * (@width * (F64(at) / steps - 0.5)),
  )
}

// How far a point is from the box that the text is in.
pub fn Label.distance_to(self, point: Point) -> F64 {
  offset = point - @middle
  beyond = max(offset.dot(@along).abs() - @width / 2.0, 0.0)
  vec2(beyond, max(offset.cross(@along).abs() - letter_height / 2.0, 0.0)).length()
}

pub fn Label.crowds(self, other: Label) -> Bool {
  // Most pairs are far apart, and this tells so quickly.
  across = (@width * @along.x.abs() + other.width * other.along.x.abs()) / 2.0
  down = (@width * @along.y.abs() + other.width * other.along.y.abs()) / 2.0
  if (@middle.x - other.middle.x).abs() > across + least_gap
      or (@middle.y - other.middle.y).abs() > down + least_gap {
    return false
  }

  @spine().any(
    point => other.distance_to(point) <= least_gap
      and other.spine().any(theirs => sheet.distance(point, theirs) <= least_gap)
  )
}
