import ../doodles { cell }
import ../water/terrain { Height, Terrain }

// A plateau at 900 m, with a channel that falls 2 m a cell from (300, 320) east to the sea, which
// is 100 cells away. A dam 400 m high at the 60th cell floods the channel from the 26th to the
// 59th.
fn dammed_channel() -> Atlas {
  var heights = List.filled_by(sheet.cell_count, at => {
    point = sheet.center(Cell(at))
    if 200.0 < point.x < 599.0 and 200.0 < point.y < 440.0 { Height(90_000) } else { 0 }
  })

  for step in 0..Cell(100) { heights[spring() + step] = 45_000 - 200 * step }
  heights[spring() + 60] = 40_000
  Atlas.of_terrain(Terrain { stride: sheet.stride, heights }, 0)
}

fn spring() -> Cell { cell(300.0, 322.0) }

test "a journey tells where the drop lands, where the lake spills, and how far it goes" {
  atlas = dammed_channel()
  journey = Journey.from(atlas, spring()) else panic("the spring is on land")
  passing = atlas.water.routes.order.count(start => atlas.water.trip(start).has(spring()))
  expect journey.story() == [
    "It lands at 450 m, on a spot that drains {passing.with_commas()} km².",
    "It crosses {atlas.places.lakes[0].name}, which spills at 400 m.",
    "It reaches the sea by the {river_at(atlas, spring() + 99)} after 107 km.",
  ]
  expect sheet.distance(journey.crossings[0].outlet, sheet.center(spring() + 60)) < 1.0
  expect journey.point_at(1.0) == sheet.center(spring() + 100)
  expect atlas.lake_area() == 34 and atlas.highest() == 900
}

fn river_at(atlas: Atlas, mouth: Cell) -> Text {
  atlas.places.rivers.first_where(river => river.course.has(mouth))?.name else panic("no river")
}

test "a drop that lands in a lake starts at its surface" {
  journey = Journey.from(dammed_channel(), spring() + 50) else panic("the lake isn't sea")
  expect journey.altitudes[0] == 400 and journey.crossings.size == 1
}

expect Journey.from(dammed_channel(), cell(50.0, 50.0)) is none
