import ../samples
import ../water/basins
import ./atlas { Atlas }

test "two tinted basins that touch have different colors" {
  atlas = Atlas.of(samples.surprise(u32(each(0..4))))
  mouths = basins.mouths(atlas.water)
  chosen = Tints.of(atlas.water, mouths, atlas.places.rivers)
  expect chosen.colors.size > 20
  for cell, mouth in mouths {
    if chosen.at(mouth) == bare { continue }
    for other in atlas.water.terrain.neighbors(Cell(cell)) {
      expect mouths[other] == mouth or chosen.at(mouths[other]) != chosen.at(mouth)
    }
  }
}
