import vectors { vec2 }
import ../doodles { example_with_lake, lake_district, name, scribbles }
import ../rulers { cell, journey_on, kilometers_off }
import ../samples
import ../water/terrain { Height }
import ./enclosures { cells_inside, cells_where }
import ./terrains { basin, from_heights }

// A plateau at 900 m, with a channel that falls 2 m a cell from (300, 320) east to the sea, which
// is 100 cells away. A dam 400 m high at the 60th cell floods the channel from the 26th to the
// 59th.
fn dammed_channel() -> Atlas {
  channel = List.filled_by(100, step => (spring() + Cell(step), Height(45_000 - 200 * step)))
  from_heights(channel + [(spring() + 60, Height(40_000))], point => {
    if 200.0 < point.x < 599.0 and 200.0 < point.y < 440.0 { 90_000 } else { 0 }
  })
}

fn spring() -> Cell { cell(300.0, 322.0) }

test "a journey tells where the drop lands, where the lake spills, and how far it goes" {
  atlas = dammed_channel()
  journey = journey_on(atlas, spring()) else panic("the spring is on land")
  passing = atlas.water.routes.order.count(start => atlas.water.trip(start).has(spring()))
  expect journey.story() == [
    "It lands at 450 m, on a spot that drains {passing.with_commas()} km².",
    "It follows the {river_at(atlas, spring() + 99)}.",
    "It crosses {atlas.auto_named.lakes[0].name}, which spills at 400 m.",
    "It reaches the sea after 107 km.",
  ]
  expect sheet.distance(journey.crossings()[0].outlet, sheet.center(spring() + 60)) < 1.0
  expect journey.point_at(1.0) == sheet.center(spring() + 100)
  expect atlas.lake_area() == 34 and atlas.highest() == 900
}

fn river_at(atlas: Atlas, mouth: Cell) -> Text {
  atlas.auto_named.rivers.first_where(river => river.course.has(mouth))?.name else panic("no river")
}

test "a drop that lands in a lake starts at its surface" {
  journey = journey_on(dammed_channel(), spring() + 50) else panic("the lake isn't sea")
  expect journey.altitudes[0] == 400 and journey.crossings().size == 1
}

test "a drop's outline goes round just the land whose rain passes the spot" {
  atlas = Atlas.of(samples.example())
  (course, lake) = (atlas.auto_named.rivers[0].course, atlas.auto_named.lakes[0].lake)
  for spot in [
    course[0],
    course[course.size / 2],
    course[course.size - 1],
    lake.outlet,
    lake.cells[0],
  ] {
    journey = journey_on(atlas, spot) else panic("the spot is on land")
    passing = cells_where(start => atlas.water.trip(start).has(spot))
    expect cells_inside(journey.catchment) == passing
    expect journey.gathered == passing.size
  }
}

test "each lake on the way is told once, in order, but not a pool under 5 km²" {
  (dam, pool) = each((Height(30_000), 4), (Height(30_200), 5))
  var terrain = dammed_channel().water.terrain
  terrain.heights[spring() + 80] = dam
  atlas = Atlas.of_terrain(terrain, 0)
  expect atlas.lake_area() == 34 + pool
  journey = journey_on(atlas, spring()) else panic("the spring is on land")
  told = if pool == 5 { 2 } else { 1 }
  expect journey.crossings().map(crossing => sheet.cell_at(crossing.outlet))
    == [spring() + 60, spring() + 80][..told]
  expect journey.story().filter(line => line.starts_with("It crosses"))
    == [
      "It crosses {atlas.auto_named.lakes[0].name}, which spills at 400 m.",
      "It crosses a lake, which spills at 302 m.",
    ][..told]
}

// The channel is at y = 322.2, and 5 km is 13.96 units.
test "towns within 5 km are told in the order that they're passed, unless they're under water" {
  names = [
    name(:town, "Last", 570, 336),
    name(:town, "Too Far", 540, 337),
    name(:town, "Drowned", 420, 322),
    name(:town, "Lakeside", 420, 310),
    name(:region, "The Vale", 340, 322),
    name(:town, "First", 330, 322),
    name(:lake, "Mere", 420, 322),
    name(:river, "The Long Water", 540, 322),
  ]
  expect (journey_on(dammed_channel(), spring(), names)?.story() else [])[1..] == [
    "It follows The Long Water.",
    "It passes First.",
    "It crosses Mere, which spills at 400 m.",
    "It passes Lakeside.",
    "It passes Last.",
    "It reaches the sea after 107 km.",
  ]
}

test "a journey names the lake that it starts in, and the river that it leaves by" {
  atlas = Atlas.of(lake_district())
  for named in atlas.auto_named.lakes {
    journey = journey_on(atlas, named.lake.cells[5]) else panic("a lake isn't sea")
    expect journey.crossings()[0].name == named.name
  }

  for river in atlas.auto_named.rivers {
    journey = journey_on(atlas, river.course[river.course.size - 1]) else panic("a spring is land")
    expect journey.sights.filter(sight => sight is :river(_)) == [:river(river.name)]
  }
}

fn story_at(atlas: Atlas, x: F64, y: F64) -> List<Text> {
  journey_on(atlas, cell(x, y))?.story() else panic("it's no sea")
}

test "a drop takes the short way across Lake Wenara, whether it lands on it or flows in" {
  atlas = Atlas.of(samples.example())
  expect story_at(atlas, 678.0, 286.0)[1..] == [
    "It crosses Lake Wenara, which spills at 376 m.",
    "It follows the Selund.",
    "It reaches the sea after 101 km.",
  ]
  expect story_at(atlas, 650.0, 226.0).last() == "It reaches the sea after 125 km."
  expect story_at(atlas, 631.0, 195.0) == [
    "It lands at 455 m, on a spot that drains 2 km².",
    "It crosses Lake Wenara, which spills at 376 m.",
    "It follows the Selund.",
    "It reaches the sea after 138 km.",
  ]
}

fn passes(line: [Point], x: F64, y: F64) -> Bool {
  List
    .filled_by(line.size - 1, at => kilometers_off(vec2(x, y), line[at], line[at + 1]))
    .any(it => it < 1.0)
}

test "a drop's line is ruled across Lake Wenara, to the ring at its outlet" {
  atlas = Atlas.of(samples.example())
  (x, y, midway) = each((650.0, 226.0, (656.0, 268.0)), (631.0, 195.0, (645.0, 255.0)))
  journey = journey_on(atlas, cell(x, y)) else panic("it's no sea")
  ring = journey.crossings()[0].outlet
  expect sheet.distance(ring, vec2(662.0, 309.0)) < 1.5
  entry = if atlas.is_dry(vec2(x, y)) { vec2(628.0, 200.0) } else { vec2(x, y) }
  afloat = journey.points.filter(point => entry.y <= point.y <= ring.y)
  expect afloat.size > 30 and afloat.all(point => kilometers_off(point, entry, ring) < 1.0)
  expect passes(journey.points, entry.x, entry.y) and passes(journey.points, midway.0, midway.1)
}

test "a drop from any river's spring follows its highlight, and as far if it ends in the sea" {
  set_time_limit(120s)
  atlas = Atlas.of(each(example_with_lake(), scribbles(2), scribbles(6)))
  (water, ends) = (atlas.water, atlas.nameable.rivers.ends)
  for end in cells_where(
    at => ends[at] == at and not water.is_sea(at) and water.counts[at] >= 200
  ) {
    river = atlas.nameable.river_through(end)
    (course, highlight) = (atlas.course(river), atlas.river_line(river))
    journey = journey_on(atlas, course[course.size - 1]) else panic("a spring is land")
    expect journey.points[..=course.size] == highlight
    expect (journey.steps() == course.size) == water.is_sea(water.downstream(end))
  }
}

test "a town on a lake's island is passed just if it's within 5 km of the ruled line" {
  (outlet, town) = (cell(600.0, 322.0), vec2(480.0, 260.0))
  atlas = basin(outlet, point => {
    300.0 < point.x < 599.0 and 100.0 < point.y < 400.0 and sheet.distance(point, town) > 3.0
  })

  for y in 150..230 by 3 {
    journey = journey_on(atlas, cell(360.0, F64(y)), [name(:town, "Holm", 480, 260)])
      else panic("it's no sea")
    gap = kilometers_off(town, journey.points[0], journey.crossings()[0].outlet)

    // It's measured at each step, which can add a few meters.
    if (gap - 5.0).abs() > 0.05 { expect journey.story().has("It passes Holm.") == (gap < 5.0) }
  }
}

test "a drop that runs straight off the shore names no river" {
  atlas = Atlas.of(samples.example())
  shore = cells_where(at => atlas.water.counts[at] == 1 and atlas.water.trip(at).size == 2)[0]
  journey = journey_on(atlas, shore) else panic("the shore is land")
  expect journey.story()[1..] == ["It reaches the sea after 1 km."]
}

test "the drop is drawn through each cell of the channel in turn" {
  journey = journey_on(dammed_channel(), spring() + 5) else panic("the channel is on land")
  expect journey.points.map(sheet.cell_at) == List.filled_by(96, step => spring() + 5 + Cell(step))
}

expect journey_on(dammed_channel(), cell(50.0, 50.0)) is none
