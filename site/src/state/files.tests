import test_tabs { BrowserTab, TestColor, css }
import vectors { Vec3, vec2, vec3 }
import ../map/atlas { Atlas }
import ../map/gazetteer { Gazetteer }
import ../map/labels
import ../map/labels/label { Label }
import ../mapmaker {
  board, draw, give_name, listed, new_map, open_with, press_with_name, save_picture, saved, scale,
  settle, spelling,
}
import ../pictures/picture { Picture }
import ../samples
import ../sheet { Point }

with test_tabs

fn download_picture(tab: BrowserTab) -> Picture { Picture.from_png(save_picture(tab).body) }

// The average color of the unit square that a point is in, where a unit is `side` pixels.
fn average(point: Point, side: Int, color_of: fn(Int, Int) -> Vec3<F64>) -> Vec3<F64> {
  (left, top) = (side * point.x.floor().to_int_clamped(), side * point.y.floor().to_int_clamped())
  var total = vec3(0.0, 0.0, 0.0)
  for at in 0..side * side { total += color_of(left + at % side, top + at / side) }
  total / F64(side * side)
}

// How far apart the picture's and the screen's colors are, at the worst of these points.
fn difference(tab: BrowserTab, saved: Picture, points: [Point]) -> F64 {
  pixel_size = scale(tab) / 2.0
  var worst = 0.0
  for point in points {
    on_screen = average(point, 2, (x, y) => {
      color = tab.color_at(css("#map"), (F64(x) + 0.5) * pixel_size, (F64(y) + 0.5) * pixel_size)
      vec3(F64(color.r), F64(color.g), F64(color.b))
    })

    in_picture = average(point, 3, (x, y) => {
      pixel = saved.bytes[4 * (y * saved.width + x)..]
      vec3(F64(pixel[0]), F64(pixel[1]), F64(pixel[2]))
    })

    worst = max(worst, (on_screen - in_picture).length())
  }

  worst
}

// Where to look for each part of the map.
data Probes { title: List<Point>, tint: List<Point>, streams: List<Point>, names: List<Point> }

fn Probes.of(atlas: Atlas) -> Probes {
  water = atlas.water

  // Each step of the slider inks one more of these.
  brooks = [140, 80, 50, 25].map(count => {
    water.routes.order.first_where(
      cell => water.counts[cell] == count and not water.is_sea(cell) and not water.is_lake(cell)
    ) else panic("no such brook")
  })

  Probes {
    title: List.filled_by(24, at => vec2(36.0 + 4.0 * F64(at), 574.0)),
    tint: List.filled_by(24, at => vec2(80.0 + 160.0 * F64(at % 6), 110.0 + 130.0 * F64(at / 6))),
    streams: brooks.map(
      cell => atlas.bends.at(cell).mix(atlas.bends.at(water.downstream(cell)), 0.5)
    ),
    names: labels.place(atlas, Gazetteer.of(atlas, []))
      .flat_map(label => [label.middle, label.middle + label.along * 2.0]),
  }
}

// The picture has finer pixels than the screen, so edges are smoothed a little differently. A font
// also fits its letters to the pixels, which moves them by a part of one. Ink is about 270 from
// sea.
const paint_tolerance = 25.0
const letter_tolerance = 135.0

fn parts_that_differ(tab: BrowserTab, saved: Picture, probes: Probes) -> List<Text> {
  var parts = List<Text>()
  if difference(tab, saved, probes.title) > letter_tolerance { parts.push("title") }
  if difference(tab, saved, probes.names) > letter_tolerance { parts.push("names") }
  if difference(tab, saved, probes.streams) > paint_tolerance { parts.push("streams") }
  if difference(tab, saved, probes.tint) > paint_tolerance { parts.push("tint") }
  parts
}

test "the picture is the map on the screen, until a setting is changed" {
  set_time_limit(180s)
  probes = Probes.of(Atlas.of(samples.example()))
  tab = open_with(samples.example())
  saved = download_picture(tab)
  expect parts_that_differ(tab, saved, probes) == []

  // Each change has to be noticed, or the comparison above could pass without seeing that part.
  tab.type("Title", "Skye")
  expect parts_that_differ(tab, saved, probes) == ["title"]
  tab.click("None")
  expect parts_that_differ(tab, saved, probes) == ["title", "names"]
  tab.type("Streams", "3")
  expect parts_that_differ(tab, saved, probes) == ["title", "names", "streams"]
  tab.click("Basins")
  expect parts_that_differ(tab, saved, probes) == ["title", "names", "streams", "tint"]
}

test "the picture has the title, tint, streams and names that were chosen" {
  set_time_limit(180s)
  tab = open_with(samples.example())
  tab.type("Title", "Skye")
  tab.click("None")
  tab.type("Streams", "4")
  tab.click("Basins")
  expect parts_that_differ(tab, download_picture(tab), Probes.of(Atlas.of(samples.example()))) == []
}

test "a picture that's asked for before the map has caught up is of the new map" {
  set_time_limit(180s)
  tab = open_with(Sketch { strokes: [] })
  new_map(tab, "The example")
  tab.click("Replace it")
  expect tab.attribute(board(), "aria-busy") == "true"
  saved = download_picture(tab)
  settle(tab)
  expect parts_that_differ(tab, saved, Probes.of(Atlas.of(samples.example()))) == []
}

test "the picture leaves out the raindrop" {
  set_time_limit(180s)
  tab = open_with(samples.example())
  tab.set_reduced_motion(true)
  before = save_picture(tab)
  tab.click("Rain")
  draw(tab, [(420.0, 260.0)])
  expect tab.texts(css("#story p")).last() == "It reaches the sea after 136 km."
  expect save_picture(tab) == before
}

// Points along the middle of a name.
fn across(label: Label) -> List<Point> {
  List.filled_by(12, at => label.middle + label.along * (label.width * (F64(at) - 5.5) / 16.0))
}

fn differ_at(first: Picture, second: Picture, label: Label) -> Bool {
  across(label).any(point => {
    at = 4 * ((3.0 * point.y).to_int_clamped() * first.width + (3.0 * point.x).to_int_clamped())
    first.bytes[at..at + 3] != second.bytes[at..at + 3]
  })
}

fn colors_across(tab: BrowserTab, label: Label) -> List<TestColor> {
  unit = scale(tab)
  across(label).map(point => tab.color_at(css("#map"), point.x * unit, point.y * unit))
}

test "with Mine the screen and the picture have just my names, and with None they have none" {
  set_time_limit(300s)
  tab = open_with(samples.example())
  give_name(tab, "River", "Cold Beck", 286.0, 127.0)
  give_name(tab, "River", "Rill", 814.0, 439.0)
  press_with_name(tab, 400.0, 600.0)
  expect tab.texts(css(".naming .segmented button")) == ["Region"]
  tab.type(spelling(), "Sea of Þórr")
  tab.press("enter")
  expect listed(tab)[1..] == ["Rill River, 31 km, drains 111 km²", "Sea of Þórr Region"]

  atlas = Atlas.of(samples.example())
  placed = labels.place(atlas, Gazetteer.of(atlas, saved(tab).names))
  expect placed.count(label => label.age is not none) == 3 and placed.size > 12
  tab.click("None")
  (bare, colors) = (download_picture(tab), placed.map(label => colors_across(tab, label)))
  for choice in ["Mine", "All"] {
    tab.click(choice)
    saved = download_picture(tab)
    for at, label in placed {
      is_shown = choice == "All" or label.age is not none
      expect (colors_across(tab, label) != colors[at]) == is_shown
      expect differ_at(bare, saved, label) == is_shown
    }
  }
}
