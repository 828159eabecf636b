// Finds room on the map for each name. One that fits nowhere is left out.
import unicode
import vectors { vec2 }
import ../sheet { Point }
import ../sketch { Kind }
import ../water/lakes { Lake }
import ./atlas { Atlas }
import ./gazetteer { Entry, Gazetteer }
import ./layout
import ./open_water
import ./places
import ./things { Thing }

pub const letter_height = 12.5
pub const capital_spacing = 3.5

// No name comes this near to the edge of the sheet.
const margin = 20.0

// Nor do the spines of two names come this near to each other.
const least_gap = 1.1 * letter_height

// `along` is the direction that the text runs in, and has a length of 1. The text is squeezed to
// `width` if a font would make it wider. One of the mapmaker's has its `age`, which is its place in
// the sketch's names.
pub data Label {
  kind: Kind,
  text: Text,
  width: F64,
  age: Size? = none,
  middle: Point = vec2(0.0, 0.0),
  along: Point = vec2(1.0, 0.0),
}

fn Label.made_up(kind: Kind, text: Str) -> Label {
  Label { kind, text, width: 0.52 * letter_height * F64(text.char_count()) }
}

fn Label.mine(kind: Kind, text: Str, age: Size) -> Label {
  (shown, spacing) = if kind == :region {
    (unicode.upper(text), capital_spacing)
  } else {
    ("{text}", 0.0)
  }

  var width = 0.0
  for letter in shown.chars { width += breadth(letter) * letter_height + spacing }
  Label { kind, text: shown, width, age }
}

// About how wide a character is, for its height. The last are Chinese, emoji and the like.
table breadth(letter: Char) -> F64 {
  ' ' or '.' or ',' or '\'' or 'i' or 'j' or 'l' or 'f' or 'r' or 't' or 'I' => 0.33
  'M' or 'W'              => 0.95
  'm' or 'w' or 'A'..='Z' => 0.72
  '!'..='~'               => 0.52
  '\u{80}'..='\u{2dff}'   => 0.65
  else                    => 1.0
}

// Points along the middle of the text, which are too close for another name to pass between.
fn Label.spine(self) -> List<Point> {
  gaps = max((@width / 11.5).ceil(), 12.0)
  List.filled_by(
    gaps.to_int_clamped() + 1,
    at => @middle + @along * (@width * (F64(at) / gaps - 0.5)),
  )
}

// How far a point is from the box that the text is in.
pub fn Label.distance_to(self, point: Point) -> F64 {
  offset = point - @middle
  beyond = max(offset.dot(@along).abs() - @width / 2.0, 0.0)
  vec2(beyond, max(offset.cross(@along).abs() - letter_height / 2.0, 0.0)).length()
}

fn Label.fits_among(self, placed: [Label], title_width: F64 = layout.widest_title) -> Bool {
  placed.all(other => not @crowds(other))
    and @spine().all(
      point => sheet.distance_to_edge(point) > margin
        and layout.distance_to_ornament(point, title_width) > 0.6 * letter_height
    )
}

fn Label.crowds(self, other: Label) -> Bool {
  // Most pairs are far apart, and this tells so quickly.
  across = (@width * @along.x.abs() + other.width * other.along.x.abs()) / 2.0
  down = (@width * @along.y.abs() + other.width * other.along.y.abs()) / 2.0
  if (@middle.x - other.middle.x).abs() > across + least_gap
      or (@middle.y - other.middle.y).abs() > down + least_gap {
    return false
  }

  @spine().any(
    point => other.distance_to(point) <= least_gap
      and other.spine().any(theirs => sheet.distance(point, theirs) <= least_gap)
  )
}

// The sign for a town or a peak. Its `age` is as for a label.
pub data Mark { kind: Kind, point: Point, age: Size? = none }

pub fn marks(atlas: Atlas, gazetteer: Gazetteer) -> List<Mark> {
  var found = atlas.places.peaks
    .filter(peak => gazetteer.given_to(Thing.of_peak(peak)) is none)
    .map(peak => Mark { kind: :peak, point: sheet.center(peak.cell) })
  for age, entry in gazetteer.entries {
    match (entry.name.kind, entry.standing) {
      (:peak, :on(peak)) => found.push(Mark { kind: :peak, point: sheet.center(peak.cell), age })
      (:town, :at_its_pin) => found.push(Mark { kind: :town, point: entry.name.pin.point(), age })
      else => {}
    }
  }

  found
}

fn Label.is_clear_of(self, signs: [Mark]) -> Bool {
  signs.all(
    mark => (mark.point.y - @middle.y).abs() > @width * @along.y.abs() / 2.0 + letter_height
      or @distance_to(mark.point) > 3.5
  )
}

fn Label.is_free(self, signs: [Mark], placed: [Label], title_width: F64) -> Bool {
  @is_clear_of(signs) and @fits_among(placed, title_width)
}

// The mapmaker's names go first, oldest first, and made-up ones get the room that's left.
pub fn place(
  atlas: Atlas,
  gazetteer: Gazetteer,
  title_width: F64 = layout.widest_title,
) -> List<Label> {
  signs = marks(atlas, gazetteer)
  mine = signs.filter(mark => mark.age is not none)
  var placed = List<Label>()
  for age, entry in gazetteer.entries {
    // A name keeps off every mark if it can, but doesn't give up its only room to a newer one.
    older = mine.filter(mark => mark.age is some(theirs) and theirs <= age)
    var best: Label? = none
    if entry.standing is :on(thing) {
      label = Label.mine(thing.kind, entry.name.text, age)
      best = label.afloat(atlas, thing, signs, placed, title_width)
        else label.afloat(atlas, thing, older, placed, title_width)
    }

    if best is none {
      choices = my_choices(atlas, entry, age)
      best = choices.first_where(it => it.is_free(signs, placed, title_width))
        else choices.first_where(it => it.is_free(older, placed, title_width))
    }

    if best is some(label) { placed.push(label) }
  }

  for (thing, name) in gazetteer.still_made_up() {
    label = Label.made_up(thing.kind, caption(atlas, thing, name))
    best = label.afloat(atlas, thing, mine, placed, title_width)
      else usual_choices(atlas, thing, label)
        .first_where(it => it.is_free(mine, placed, title_width))
    if best is some(found) { placed.push(found) }
  }

  placed
}

fn caption(atlas: Atlas, thing: Thing, name: Str) -> Text {
  if thing.kind != :peak { return name }
  "{name} {places.altitude(atlas.water, thing.cell).with_commas()} m"
}

// The mapmaker's names have more places to try than made-up ones do.
fn my_choices(atlas: Atlas, entry: Entry, age: Size) -> List<Label> {
  (name, pin) = (entry.name, entry.name.pin.point())
  match entry.standing {
    :on(thing) => {
      label = Label.mine(name.kind, caption(atlas, thing, name.text), age)
      spot = atlas.nearest(name.kind, pin)?.spot else panic("its thing is near its pin")
      var choices = usual_choices(atlas, thing, label)
      if name.kind == :river { choices.append(river_choices(atlas, thing, label, 1)) }
      choices + choices_round(sheet.center(spot), label)
    }
    :at_its_pin if name.kind == :town => choices_round(pin, Label.mine(:town, name.text, age))
    :at_its_pin => {
      label = Label.mine(:region, name.text, age)
      [0.0, -15.0, 15.0, -30.0, 30.0].map(down => label.framed_at(pin + vec2(0.0, down)))
    }
    else => []
  }
}

// A name that would run off the sheet slides in from the edge.
fn Label.framed_at(self, wanted: Point) -> Label {
  inset = vec2(margin + 1.0 + @width / 2.0, margin + 1.0)
  Label { ..self, middle: wanted.max(inset).min(vec2(sheet.width, sheet.height) - inset) }
}

// To the right of the point, to its left, above it, below it, and then at the corners.
fn choices_round(point: Point, label: Label) -> List<Label> {
  (aside, corner) = (label.width / 2.0 + 6.0, label.width / 2.0 + 2.0)
  [
    (aside, 0.0), (-aside, 0.0), (0.0, -12.0), (0.0, 12.0),
    (corner, -11.0), (corner, 11.0), (-corner, -11.0), (-corner, 11.0),
  ].map(((across, down)) => label.framed_at(point + vec2(across, down)))
}

fn usual_choices(atlas: Atlas, thing: Thing, label: Label) -> List<Label> {
  match thing.kind {
    :river => river_choices(atlas, thing, label, places.least_river_count)
    :lake => lake_choices(atlas.things.lakes[thing.cell], label)
    else => [-13.0, 13.0].map(down => Label {
      ..label,
      middle: sheet.center(thing.cell) + vec2(0.0, down),
    })
  }
}

// A large lake has its name on the water, and a small one has it on the shore.
fn lake_choices(lake: Lake, label: Label) -> List<Label> {
  size = F64(lake.cells.size)
  water = lake.cells.map(sheet.center)
  var average = vec2(0.0, 0.0)
  for point in water { average += point / size }

  // The average of a ring or a crescent is on land.
  middle = nearest(water, average)
  clearance = 0.6 * size.sqrt() * sheet.spacing + 0.6 * letter_height
  offsets: List<F64> = if is_large(lake) { [0.0, 16.0, -16.0] } else { [clearance, -clearance] }
  offsets.map(down => {
    // The clearance suits a round lake, so a narrow one's name is drawn back to the shore.
    wanted = middle + vec2(0.0, down)
    shore = nearest(water, wanted)
    away = min(sheet.distance(shore, wanted), letter_height)
    Label { ..label, middle: shore + (wanted - shore).normalize_or_zero() * away }
  })
}

// A free place that's wholly on the water, if the thing is a large lake and has one.
fn Label.afloat(
  self,
  atlas: Atlas,
  thing: Thing,
  signs: [Mark],
  placed: [Label],
  title_width: F64,
) -> Label? {
  if thing.kind != :lake or not is_large(atlas.things.lakes[thing.cell]) { return none }
  usual = lake_choices(atlas.things.lakes[thing.cell], self)
  size = vec2(@width, letter_height)
  for label in usual {
    if open_water.is_under(atlas.things, thing, label.middle, size)
        and label.is_free(signs, placed, title_width) {
      return label
    }
  }

  // It goes as near to its usual place as it can, and only hugs the shore if it has to.
  taken = placed.flat_map(other => other.spine())
  for spare in [16.0, 6.0, 0.0] {
    middles = open_water.middles(atlas.things, thing, size + vec2(spare, spare), taken, least_gap)
    for middle in middles.sorted_by(it => (it - usual[0].middle).length_squared()) {
      label = Label { ..self, middle }
      if label.is_free(signs, placed, title_width) { return label }
    }
  }

  none
}

fn is_large(lake: Lake) -> Bool { lake.cells.size > 350 }

fn nearest(points: [Point], to: Point) -> Point {
  points.min_by(point => sheet.distance(point, to)) else panic("a lake has a cell")
}

// A river's name goes beside its straightest stretch, and the lower down the better.
fn river_choices(atlas: Atlas, river: Thing, label: Label, least_count: u32) -> List<Label> {
  course = atlas.course(river)
  stretch_size = 14
  var choices = List<(F64, Label)>()
  for start in 4..course.size - stretch_size {
    stretch = course[start..start + stretch_size]
    if stretch.any(cell => atlas.water.is_lake(cell) or atlas.water.counts[cell] < least_count) {
      continue
    }

    points = stretch.map(cell => atlas.bends.at(cell))
    (first, last) = (points[0], points[stretch_size - 1])
    along = (if first.x < last.x { last - first } else { first - last }).normalize_or_zero()
    for side in [along.perpendicular(), -along.perpendicular()] {
      bulge = points.map(point => (point - first).dot(side)).max() else 0.0
      middle = first.mix(last, 0.5) + side * (bulge + 0.7 * letter_height)
      choices.push((bulge + 0.05 * F64(start), Label { ..label, middle, along }))
    }
  }

  choices.sorted_by(((cost, _)) => cost).map(((_, choice)) => choice)
}
