import random
import vectors { vec2 }
import ../doodles { example_with_lake, scribbles }
import ../rulers { cell }
import ../samples
import ../water/terrain { Height }
import ./atlas { Atlas }
import ./enclosures { cells_where }
import ./terrains { plain_with }

const middle: Cell = cell(480.0, 322.0)

fn spot_near(atlas: Atlas, kind: Kind, pressed: Cell) -> Cell? {
  atlas.nearest(kind, sheet.center(pressed))?.spot
}

// Four steps are 4.3 km, and five are 5.4.
test "a peak has 600 m, and is found from up to 5 km away" {
  atlas = plain_with([(middle, 60_000), (middle + 20, 59_999)])
  expect spot_near(atlas, :peak, middle + 4) == middle
  expect spot_near(atlas, :peak, middle + 5) is none
  expect spot_near(atlas, :peak, middle + 20) is none
}

test "a summit is no peak within 5 km of a higher one, or of an earlier one that's as high" {
  (steps, other) = (Cell(each(4, 5)), Height(each(70_000, 70_001)))
  atlas = plain_with([(middle, other), (middle + steps, 70_000)])
  expect spot_near(atlas, :peak, middle + steps) == if steps == 4 { middle } else { middle + steps }
}

test "a press that's halfway between two peaks finds the one that comes first" {
  atlas = plain_with([(middle, 70_000), (middle + 6, 80_000)])
  expect spot_near(atlas, :peak, middle + 3) == middle
}

test "a lake covers 5 km² or more" {
  size = each(4, 5)
  atlas = plain_with(List.filled_by(size, at => (middle + Cell(at), Height(5_000))))
  expect atlas.lake_area() == size
  expect spot_near(atlas, :lake, middle - 2) == if size == 5 { some(middle) } else { none }
}

test "a tributary is a river of its own, and the main one runs on up through its lake" {
  atlas = Atlas.of(samples.example())
  [main, above_the_outlet, tributary] = [
    vec2(592.0, 434.0), vec2(660.0, 343.0), vec2(531.0, 405.0),
  ].map(point => atlas.nearest(:river, point)?.thing else panic("no river"))
    else panic("three points")
  expect main == above_the_outlet and atlas.course(main) == atlas.auto_named.rivers[0].course
  expect atlas.course(main).any(at => atlas.auto_named.lakes[0].lake.cells.has(at))
  expect sheet.kilometers(atlas.course(tributary).size) == 142
  expect atlas.water.counts[tributary.cell] == 5202
  expect atlas.nameable.river_through(atlas.water.downstream(tributary.cell)) == main
}

test "a river goes on above a lake by the stream that brings it most, and not by a trickle" {
  atlas = Atlas.of(example_with_lake())
  isund = atlas.auto_named.rivers[1]
  expect isund.name == "Isund" and isund.count == 2304
  expect sheet.kilometers(isund.course.size) == 133 and isund.course.last() == cell(334.0, 190.0)
  expect atlas.nearest(:river, vec2(366.0, 250.0))?.thing == isund.thing()
}

fn kilometers_between(at: Cell, point: Point) -> F64 {
  sheet.distance(sheet.center(at), point) / 2.79181
}

test "on any map, a press finds what a search of the whole sheet does" {
  set_time_limit(120s)
  seed = each(0..3)
  atlas = Atlas.of(scribbles(seed))
  water = atlas.water
  dry = cells_where(at => water.ground(at) > 0 and water.level(at) == water.ground(at))
  high = dry.filter(at => water.ground(at) >= 60_000).sorted_by(at => -Int(water.ground(at)))
  summits =
    high.filter(at => water.terrain.neighbors(at).all(it => water.ground(it) <= water.ground(at)))
  var dice = random.new(seed)
  for (kind, cells) in [
    (Kind.river, dry.filter(at => water.counts[at] >= 50)),
    (Kind.lake, lakes.find(water).filter(it => it.cells.size >= 5).flat_map(it => it.cells)),
    (
      Kind.peak,
      summits.filter(
        at => high.first_where(it => kilometers_between(it, sheet.center(at)) <= 5.0) == at
      ),
    ),
  ] {
    expect not cells.is_empty()
    for _ in 0..100 {
      point = sheet.center(cells[dice.below(cells.size)])
        + vec2(dice.float() - 0.5, dice.float() - 0.5) * 40.0
      expect atlas.nearest(kind, point)?.spot
        == cells
          .filter(at => kilometers_between(at, point) <= 5.0)
          .min_by(at => kilometers_between(at, point))
    }
  }
}
