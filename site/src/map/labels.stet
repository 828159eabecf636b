// Finds room on the map for each name. One that fits nowhere is left out.
import vectors { vec2 }
import ../sheet { Point }
import ./atlas { Atlas }
import ./layout
import ./names { Kind }
import ./places { NamedLake, Peak, River }

pub const letter_height = 12.5

// `along` is the direction that the text runs in, and has a length of 1.
pub data Label { kind: Kind, text: Text, middle: Point, along: Point = vec2(1.0, 0.0) }

// The text is squeezed to this if a font would make it wider.
pub fn Label.width(self) -> F64 { 0.52 * letter_height * F64(@text.char_count()) }

// Points along the middle of the text.
fn Label.spine(self) -> List<Point> {
  List.filled_by(13, at => @middle + @along * (@width() * (F64(at) / 12.0 - 0.5)))
}

fn Label.fits_among(self, placed: [Label], title_width: F64 = layout.widest_title) -> Bool {
  taken = placed.flat_map(other => other.spine())
  @spine().all(
    point => sheet.distance_to_edge(point) > 20.0
      and layout.distance_to_ornament(point, title_width) > 0.6 * letter_height
      and taken.all(other => sheet.distance(point, other) > 1.1 * letter_height)
  )
}

pub fn place(atlas: Atlas, title_width: F64 = layout.widest_title) -> List<Label> {
  wishes = atlas.places.peaks.map(peak => peak_choices(peak))
    + atlas.places.lakes.map(lake => lake_choices(lake))
    + atlas.places.rivers.map(river => river_choices(atlas, river))
  var placed = List<Label>()
  for choices in wishes {
    if choices.first_where(label => label.fits_among(placed, title_width)) is some(label) {
      placed.push(label)
    }
  }

  placed
}

fn peak_choices(peak: Peak) -> List<Label> {
  [-13.0, 13.0].map(down => Label {
    kind: :peak,
    text: "{peak.name} {peak.meters.with_commas()} m",
    middle: sheet.center(peak.cell) + vec2(0.0, down),
  })
}

// A large lake has its name on the water, and a small one has it on the shore.
fn lake_choices(named: NamedLake) -> List<Label> {
  size = F64(named.lake.cells.size)
  water = named.lake.cells.map(sheet.center)
  var average = vec2(0.0, 0.0)
  for point in water { average += point / size }

  // The average of a ring or a crescent is on land.
  middle = nearest(water, average)
  clearance = 0.6 * size.sqrt() * sheet.spacing + 0.6 * letter_height
  offsets: List<F64> = if size > 350.0 { [0.0, 16.0, -16.0] } else { [clearance, -clearance] }
  offsets.map(down => {
    // The clearance suits a round lake, so a narrow one's name is drawn back to the shore.
    wanted = middle + vec2(0.0, down)
    shore = nearest(water, wanted)
    away = min(sheet.distance(shore, wanted), letter_height)
    Label {
      kind: :lake,
      text: named.name,
      middle: shore + (wanted - shore).normalize_or_zero() * away,
    }
  })
}

fn nearest(points: [Point], to: Point) -> Point {
  points.min_by(point => sheet.distance(point, to)) else panic("a lake has a cell")
}

// A river's name goes beside its straightest stretch, and the lower down the better.
fn river_choices(atlas: Atlas, river: River) -> List<Label> {
  stretch_size = 14
  var choices = List<(F64, Label)>()
  for start in 4..river.course.size - stretch_size {
    stretch = river.course[start..start + stretch_size]
    if stretch.any(
      cell => atlas.water.is_lake(cell) or atlas.water.counts[cell] < places.least_river_count
    ) {
      continue
    }

    points = stretch.map(cell => atlas.bends.at(cell))
    (first, last) = (points[0], points[stretch_size - 1])
    along = (if first.x < last.x { last - first } else { first - last }).normalize_or_zero()
    for side in [along.perpendicular(), -along.perpendicular()] {
      bulge = points.map(point => (point - first).dot(side)).max() else 0.0
      middle = first.mix(last, 0.5) + side * (bulge + 0.7 * letter_height)
      choices.push(
        (bulge + 0.05 * F64(start), Label { kind: :river, text: river.name, middle, along })
      )
    }
  }

  choices.sorted_by(((cost, _)) => cost).map(((_, label)) => label)
}
