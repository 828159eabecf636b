// Proposes places for each kind of name, without looking at what else is written there.
import vectors { vec2 }
import ../../sheet { Point }
import ../../water/lakes { Lake }
import ../atlas { Atlas }
import ../auto_named { least_auto_named_river }
import ../gazetteer { Entry, Gazetteer }
import ../heights { altitude }
import ../nameable { Thing }
import ./label { Label, letter_height }
import ./room { margin }

// One name in each of the places that it could go, best first. The mapmaker's names have `further`
// places to try than made-up ones do. The name of a `large_lake` belongs on its water.
pub data Choices {
  age: Size?,
  usual: List<Label>,
  further: List<Label> = [],
  large_lake: Thing? = none,
}

// This is none for a name that's waiting, off the map.
pub fn Choices.for_mine(atlas: Atlas, entry: Entry, age: Size) -> Choices? {
  (name, pin) = (entry.name, entry.name.pin.point())
  match entry.standing {
    :on(thing) => {
      label = Label.mine(name.kind, caption(atlas, thing, name.text), age)
      spot = atlas.nearest(name.kind, pin)?.spot else panic("its thing is near its pin")
      var choices = for_thing(atlas, thing, label)
      if name.kind == :river {
        choices.further = beside_river(atlas, thing, label, least_count: 1)
      }

      choices.further.append(round_point(sheet.center(spot), label))
      choices
    }
    :at_its_pin => {
      label = Label.mine(name.kind, name.text, age)
      usual = if name.kind == :town { round_point(pin, label) } else { over_point(pin, label) }
      Choices { age, usual }
    }
    else => none
  }
}

pub fn Choices.for_made_up(atlas: Atlas, thing: Thing, name: Str) -> Choices {
  for_thing(atlas, thing, Label.made_up(thing.kind, caption(atlas, thing, name)))
}

fn caption(atlas: Atlas, thing: Thing, name: Str) -> Text {
  if thing.kind != :peak { return name }
  "{name} {altitude(atlas.water, thing.cell).with_commas()} m"
}

fn for_thing(atlas: Atlas, thing: Thing, label: Label) -> Choices {
  age = label.age
  match thing.kind {
    :river => Choices { age, usual: beside_river(atlas, thing, label, least_auto_named_river) }
    :lake => {
      lake = atlas.nameable.lakes[thing.cell]
      large_lake = if is_large(lake) { some(thing) } else { none }
      Choices { age, usual: by_lake(lake, label), large_lake }
    }
    else => Choices { age, usual: by_summit(sheet.center(thing.cell), label) }
  }
}

// A river's name goes beside its straightest stretch, and the lower down the better. All of the
// stretch is dry, and drains at least `least_count` cells.
fn beside_river(atlas: Atlas, river: Thing, label: Label, least_count: u32) -> List<Label> {
  course = atlas.course(river)
  stretch_size = 14
  var choices = List<(F64, Label)>()
  for start in 4..course.size - stretch_size {
    stretch = course[start..start + stretch_size]
    if stretch.any(cell => atlas.water.is_lake(cell) or atlas.water.counts[cell] < least_count) {
      continue
    }

    points = stretch.map(cell => atlas.bends.at(cell))
    (first, last) = (points[0], points[stretch_size - 1])
    along = (if first.x < last.x { last - first } else { first - last }).normalize_or_zero()
    for side in [along.perpendicular(), -along.perpendicular()] {
      bulge = points.map(point => (point - first).dot(side)).max() else 0.0
      middle = first.mix(last, 0.5) + side * (bulge + 0.7 * letter_height)
      choices.push((bulge + 0.05 * F64(start), Label { ..label, middle, along }))
    }
  }

  choices.sorted_by(((cost, _)) => cost).map(((_, choice)) => choice)
}

// A large lake has its name on the water, and a small one has it on the shore.
fn by_lake(lake: Lake, label: Label) -> List<Label> {
  size = F64(lake.cells.size)
  water = lake.cells.map(sheet.center)
  var average = vec2(0.0, 0.0)
  for point in water { average += point / size }

  // The average of a ring or a crescent is on land.
  middle = nearest(water, average)
  clearance = 0.6 * size.sqrt() * sheet.spacing + 0.6 * letter_height
  offsets: List<F64> = if is_large(lake) { [0.0, 16.0, -16.0] } else { [clearance, -clearance] }
  offsets.map(down => {
    // The clearance suits a round lake, so a narrow one's name is drawn back to the shore.
    wanted = middle + vec2(0.0, down)
    shore = nearest(water, wanted)
    away = min(sheet.distance(shore, wanted), letter_height)
    Label { ..label, middle: shore + (wanted - shore).normalize_or_zero() * away }
  })
}

fn is_large(lake: Lake) -> Bool { lake.cells.size > 350 }

fn nearest(points: [Point], to: Point) -> Point {
  points.min_by(point => sheet.distance(point, to)) else panic("a lake has a cell")
}

// A peak's name goes above its mark, or else below it.
fn by_summit(top: Point, label: Label) -> List<Label> {
  [-13.0, 13.0].map(down => Label { ..label, middle: top + vec2(0.0, down) })
}

// To the right of the point, to its left, above it, below it, and then at the corners.
fn round_point(point: Point, label: Label) -> List<Label> {
  (aside, corner) = (label.width / 2.0 + 6.0, label.width / 2.0 + 2.0)
  [
    (aside, 0.0), (-aside, 0.0), (0.0, -12.0), (0.0, 12.0),
    (corner, -11.0), (corner, 11.0), (-corner, -11.0), (-corner, 11.0),
  ].map(((across, down)) => framed_at(point + vec2(across, down), label))
}

// A region's name is centered on its pin, or else a line or two above or below it.
fn over_point(point: Point, label: Label) -> List<Label> {
  [0.0, -15.0, 15.0, -30.0, 30.0].map(down => framed_at(point + vec2(0.0, down), label))
}

// A name that would run off the sheet slides in from the edge.
fn framed_at(wanted: Point, label: Label) -> Label {
  inset = vec2(margin + 1.0 + label.width / 2.0, margin + 1.0)
  Label { ..label, middle: wanted.max(inset).min(vec2(sheet.width, sheet.height) - inset) }
}
