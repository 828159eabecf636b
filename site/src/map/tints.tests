import ../doodles { box }
import ../land/field
import ../samples
import ../sheet
import ../water/basins
import ../water/terrain { Height, Terrain }
import ./atlas { Atlas }

test "two tinted basins that touch have different colors" {
  atlas = Atlas.of(samples.surprise(u32(each(0..4))))
  mouths = basins.mouths(atlas.water)
  chosen = Tints.of(atlas.water, mouths, atlas.auto_named.rivers)
  expect chosen.colors.size > 20
  for cell, mouth in mouths {
    if chosen.at(mouth) == bare { continue }
    for other in atlas.water.terrain.neighbors(Cell(cell)) {
      expect mouths[other] == mouth or chosen.at(mouths[other]) != chosen.at(mouth)
    }
  }
}

test "a large basin isn't left bare because its neighbors took every color" {
  atlas = Atlas.of(samples.surprise(59).plus(box(:coast, 0, 0, 960, 640)))
  mouths = basins.mouths(atlas.water)
  chosen = Tints.of(atlas.water, mouths, atlas.auto_named.rivers)
  for mouth in mouths {
    if chosen.at(mouth) == bare and not atlas.water.is_sea(mouth) {
      expect atlas.water.counts[mouth] < 30
    }
  }
}

test "on any hills, each basin of 30 km² has a tint that no basin beside it has" {
  set_time_limit(120s)
  seed = u32(each(0..12))
  heights = List.filled_by(sheet.cell_count, at => {
    if sheet.is_on_edge(Cell(at)) { return Height(0) }
    point = sheet.center(Cell(at))
    meters = sheet.distance_to_edge(point) + 60.0 * (1.1 + field.noise(point, seed, 40.0, 2))
    Height((100.0 * meters).to_int_clamped())
  })

  water = Drainage(Terrain { stride: sheet.stride, heights })
  mouths = basins.mouths(water)
  chosen = Tints.of(water, mouths, [])
  for cell, mouth in mouths {
    if water.is_sea(mouth) or water.counts[mouth] < 30 { continue }
    expect chosen.at(mouth) != bare
    for other in water.terrain.neighbors(Cell(cell)) {
      expect mouths[other] == mouth or chosen.at(mouths[other]) != chosen.at(mouth)
    }
  }
}
