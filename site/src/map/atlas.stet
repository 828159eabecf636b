// All that the page works out from a sketch.
import ../land/coast
import ../land/erosion { meters }
import ../land/field { Field }
import ../land/shape
import ../sheet { Point }
import ../sketch { Sketch }
import ../water/basins
import ../water/drainage { Drainage }
import ../water/terrain { Terrain }
import ./outlines { Outline }
import ./places { Places }
import ./streams { Bends }
import ./tints { Tints }
import ./wash

pub const contour_interval = 250

// How many cells out to sea each of the lines that echo the coast is drawn.
const ripple_distances = [1.8, 3.8, 6.6, 10.5]

pub data Atlas {
  water: Drainage,
  bends: Bends,
  places: Places,
  height_wash: List<u8>,
  basin_wash: List<u8>,
  coasts: List<Outline>,
  shores: List<Outline>,
  ripples: List<List<Outline>>,
  contours: List<Outline>,
}

pub fn Atlas.of(sketch: Sketch) -> Atlas {
  Atlas.of_terrain(shape.terrain_for(sketch), sketch.seed)
}

pub fn Atlas.of_terrain(take terrain: Terrain, seed: u32) -> Atlas {
  water = Drainage(terrain)
  named = Places.of(water, seed)
  mouths = basins.mouths(water)
  colors = Tints.of(water, mouths, named.rivers)
  Atlas {
    places: named,
    bends: Bends.of(water),
    height_wash: wash.by_height(water),
    basin_wash: wash.pixels(water, cell => colors.at(mouths[cell])),
    coasts: outlines.around(cell => not water.is_sea(cell)),
    shores: outlines.around(cell => water.is_lake(cell)),
    ripples: ripples(water),
    contours: contours(water),
    water,
  }
}

// A cell is a square kilometer, so an area is a count. This one takes in the lakes.
pub fn Atlas.land_area(self) -> Int { @water.terrain.heights.count(height => height > 0) }

pub fn Atlas.lake_area(self) -> Int { @water.routes.order.count(cell => @water.is_lake(cell)) }

pub fn Atlas.highest(self) -> Int {
  meters(@water.terrain.heights.max() else 0).round().to_int_clamped()
}

fn ripples(water: Drainage) -> List<List<Outline>> {
  offshore = field.blurred(coast.steps_from(water.terrain.heights.map(height => height > 0)), 0.7)

  // Lines that reach the edge of the sheet close there, under the frame.
  nearness = field.of(cell => {
    if sheet.distance_to_edge(sheet.center(cell)) < sheet.spacing {
      -1000.0
    } else {
      -offshore[cell]
    }
  })

  ripple_distances.map(distance => outlines.above(nearness, -distance))
}

fn contours(water: Drainage) -> List<Outline> {
  heights = water.routes.levels.map(meters)
  highest = (heights.max() else 0.0).to_int_clamped()
  var lines = List<Outline>()
  for level in contour_interval..highest by contour_interval {
    lines.append(outlines.above(heights, F64(level)))
  }

  lines
}
