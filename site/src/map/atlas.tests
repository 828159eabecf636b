import ../doodles { box, island, scribbles, stroke, wide_island }
import ../land/coast { Coast }
import ./enclosures { cells_inside, cells_where, windings }

test "any scribble makes a map, on which water only moves to the cell beside it" {
  set_time_limit(120s)
  water = Atlas.of(scribbles(each(0..12))).water
  for cell in 0..water.size() {
    expect sheet.distance(sheet.center(cell), sheet.center(water.downstream(cell)))
      < 1.01 * sheet.spacing
  }
}

test "all that's drawn as water is sea or lake, and no land is sea" {
  set_time_limit(120s)
  sketch = scribbles(each(0..12))
  water = Atlas.of(sketch).water
  dryness = Coast.of(sketch).dryness
  expect cells_where(
    cell => dryness[cell] <= 0.0 and not water.is_sea(cell) and not water.is_lake(cell)
  ).size == 0
  expect cells_where(cell => dryness[cell] > 0.0 and water.is_sea(cell)).size == 0
}

test "crossing the lakes straight changes no lake, and no stream or its ink on dry land" {
  set_time_limit(120s)
  atlas = Atlas.of(scribbles(each(0..4)))
  (water, flooded) = (atlas.water, Drainage(atlas.water.terrain))
  expect water.routes.levels == flooded.routes.levels and lakes.find(water) == lakes.find(flooded)
  changed = cells_where(
    cell => water.downstream(cell) != flooded.downstream(cell)
      or water.counts[cell] != flooded.counts[cell]
  )
  expect not changed.is_empty() and changed.all(cell => water.is_lake(cell))
  expect atlas.bends == Bends.of(flooded)
}

test "the rivers' mouths together drain all the land" {
  atlas = Atlas.of(scribbles(each(0..3)))
  water = atlas.water
  mouths = water.routes.order.filter(
    cell => not water.is_sea(cell) and water.is_sea(water.downstream(cell))
  )
  expect mouths.sum(mouth => Int(water.counts[mouth])) == atlas.land_area()
}

test "the coasts go round just the land, and the shores round just the lakes" {
  atlas = Atlas.of(scribbles(each(0..3)))
  expect atlas.lake_area() > 0
  expect cells_inside(atlas.coasts) == cells_where(cell => not atlas.water.is_sea(cell))
  expect cells_inside(atlas.shores) == cells_where(cell => atlas.water.is_lake(cell))
}

test "each contour follows one height of the surface, and they're 250 m apart" {
  atlas = Atlas.of(island([box(:ridge, 400, 250, 560, 390)]))
  expect atlas.highest() > 1000 and atlas.lake_area() > 1000
  for cell, rings in windings(atlas.contours) {
    expect rings == max(Int(atlas.water.level(Cell(cell))) - 1, 0) / 25_000
  }
}

test "a divide goes round each tinted basin, and round nothing else" {
  set_time_limit(120s)
  atlas = Atlas.of(scribbles(each(0..2)))
  (water, mouths) = (atlas.water, basins.mouths(atlas.water))
  tinted = cells_where(cell => not water.is_sea(cell) and water.counts[mouths[cell]] >= 30)
  expect cells_inside(atlas.divides) == tinted
  expect atlas.divides.size == tinted.count(cell => mouths[cell] == cell)
  for at in 0..atlas.divides.size by 10 {
    inside = cells_inside(atlas.divides[at..at + 1])
    expect inside == cells_where(cell => mouths[cell] == mouths[inside[0]])
  }
}

test "a small pond that's drawn can bring a large lake with it" {
  pond = stroke(:water, [(552, 232), (568, 232), (568, 248), (552, 248)])
  expect Atlas.of(wide_island([])).lake_area() == 456
  expect Atlas.of(wide_island([pond])).lake_area() == 990
}
