import ../doodles { box }
import ../samples
import ../water/basins
import ./atlas { Atlas }

test "two tinted basins that touch have different colors" {
  atlas = Atlas.of(samples.surprise(u32(each(0..4))))
  mouths = basins.mouths(atlas.water)
  chosen = Tints.of(atlas.water, mouths, atlas.places.rivers)
  expect chosen.colors.size > 20
  for cell, mouth in mouths {
    if chosen.at(mouth) == bare { continue }
    for other in atlas.water.terrain.neighbors(Cell(cell)) {
      expect mouths[other] == mouth or chosen.at(mouths[other]) != chosen.at(mouth)
    }
  }
}

test "a large basin isn't left bare because its neighbors took every color" {
  atlas = Atlas.of(samples.surprise(59).plus(box(:coast, 0, 0, 960, 640)))
  mouths = basins.mouths(atlas.water)
  chosen = Tints.of(atlas.water, mouths, atlas.places.rivers)
  for mouth in mouths {
    if chosen.at(mouth) == bare and not atlas.water.is_sea(mouth) {
      expect atlas.water.counts[mouth] < 30
    }
  }
}
