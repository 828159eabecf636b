// All that the page works out from a sketch.
import ../land/coast { Coast }
import ../land/erosion { meters }
import ../land/field { Field }
import ../land/shape
import ../sheet { Point }
import ../sketch { Kind, Sketch }
import ../water/basins
import ../water/currents { Currents }
import ../water/drainage { Drainage }
import ../water/lakes
import ../water/rivers
import ../water/shortcuts
import ../water/terrain { Cell, Terrain }
import ./auto_named { AutoNamed }
import ./bearings { Bearings }
import ./nameable { Found, Nameable, Thing }
import ./outlines { Outline }
import ./streams { Bends }
import ./tints { Tints }
import ./wash

pub const contour_interval = 250

// How many cells out to sea each of the lines that echo the coast is drawn.
const ripple_distances = [1.8, 3.8, 6.6, 10.5]

pub type Atlas {
  pub readonly water: Drainage,
  pub readonly bends: Bends,
  aims: List<Cell>,
  pub readonly auto_named: AutoNamed,
  pub readonly nameable: Nameable,
  pub readonly height_wash: List<u8>,
  pub readonly basin_wash: List<u8>,
  pub readonly coasts: List<Outline>,
  pub readonly shores: List<Outline>,
  pub readonly divides: List<Outline>,
  pub readonly ripples: List<List<Outline>>,
  pub readonly contours: List<Outline>,
}
  // Whatever was drawn, the edge of the sheet is sea.
  claim sheet.frames(@water.terrain)
  claim shortcuts.are_taken(@water)
  claim @auto_named.are_true_of(@water)
  claim @nameable.rivers.are_true_of(@water)

pub fn Atlas.of(sketch: Sketch) -> Atlas {
  claim Coast.of(sketch).plan.is_kept_by(result.water.terrain)

  Atlas.of_terrain(shape.terrain_for(sketch), sketch.seed)
}

pub fn Atlas.of_terrain(take terrain: Terrain, seed: u32) -> Atlas {
  proved require sheet.frames(terrain)
  claim result.water.terrain == terrain
  claim shortcuts.differ_only_on_lakes(Drainage(terrain), result.water)

  // These two differ only on lakes, where `flooded` follows the bed and `water` goes straight. The
  // finished map is `water`, and only the bends of its ink come from the other.
  flooded = Drainage(terrain)
  currents = Currents.of(flooded)
  bearings = Bearings.of(flooded, currents)
  water = currents.steered(flooded, bearings.wishes)
  all_lakes = lakes.find(water)
  nameable = Nameable.of(water, all_lakes)
  named = AutoNamed.of(water, nameable.rivers, all_lakes, seed)
  mouths = basins.mouths(water)
  colors = Tints.of(water, mouths, named.rivers)
  Atlas {
    auto_named: named,
    nameable,
    bends: Bends.of(flooded),
    aims: bearings.aims,
    height_wash: wash.by_height(water),
    basin_wash: wash.pixels(water, cell => colors.at(mouths[cell])),
    coasts: outlines.around(cell => not water.is_sea(cell)),
    shores: outlines.around(cell => water.is_lake(cell)),
    divides: outlines.around_each(mouths, mouth => colors.colors.has(mouth)),
    ripples: ripples(water),
    contours: contours(water),
    water,
  }
}

// On any map, each step of a raindrop's trip is to a cell that's beside it on the sheet.
pub proof fn rain_never_jumps(atlas: Atlas, start: Cell, step: Size) {
  require start < sheet.cell_count and 1 <= step < atlas.water.trip(start).size

  spec trip = atlas.water.trip(start)
  spec gap = sheet.distance(sheet.center(trip[step - 1]), sheet.center(trip[step]))
  claim (gap - sheet.spacing).abs() < 0.001

  sheet.land_never_wraps(atlas.water.terrain, trip[step - 1], trip[step])
}

pub fn Atlas.nearest(self, kind: Kind, point: Point) -> Found? {
  @nameable.nearest(@water, kind, point)
}

// A river's cells, from its last one up to its spring.
pub fn Atlas.course(self, river: Thing) -> List<Cell> {
  rivers.course_above(@water, @nameable.rivers.sources, river.cell)
}

// Where a drop is drawn at each cell of its trip. Across a lake the line is ruled, so it passes
// near the cells, and not through each.
pub fn Atlas.line(self, trip: [Cell]) -> List<Point> {
  var points =
    trip.map(cell => if @water.is_lake(cell) { sheet.center(cell) } else { @bends.at(cell) })
  var from = 0
  while from < trip.size - 1 {
    steps = trip[from..].find(@aims[trip[from]]) else panic("water reaches what it makes for")
    for step in 1..steps {
      points[from + step] = points[from].mix(points[from + steps], F64(step) / F64(steps))
    }

    from += max(steps, 1)
  }

  points
}

// The line of a drop from the river's spring, as far as the sea or the river that this one joins.
pub fn Atlas.river_line(self, river: Thing) -> List<Point> {
  course = @course(river)
  @line(@water.trip(course[course.size - 1]))[..=course.size]
}

pub fn Atlas.is_dry(self, point: Point) -> Bool { @water.is_dry(sheet.cell_at(point)) }

// A cell is a square kilometer, so an area is a count. This one takes in the lakes.
pub fn Atlas.land_area(self) -> Int { @water.terrain.heights.count(height => height > 0) }

pub fn Atlas.lake_area(self) -> Int { @water.routes.order.count(cell => @water.is_lake(cell)) }

pub fn Atlas.highest(self) -> Int {
  meters(@water.terrain.heights.max() else 0).round().to_int_clamped()
}

fn ripples(water: Drainage) -> List<List<Outline>> {
  offshore = field.blurred(coast.steps_from(water.terrain.heights.map(height => height > 0)), 0.7)

  // Lines that reach the edge of the sheet close there, under the frame.
  nearness = field.of(cell => {
    if sheet.distance_to_edge(sheet.center(cell)) < sheet.spacing {
      -1000.0
    } else {
      -offshore[cell]
    }
  })

  ripple_distances.map(distance => outlines.above(nearness, -distance))
}

fn contours(water: Drainage) -> List<Outline> {
  heights = water.routes.levels.map(meters)
  highest = (heights.max() else 0.0).to_int_clamped()
  var lines = List<Outline>()
  for level in contour_interval..highest by contour_interval {
    lines.append(outlines.above(heights, F64(level)))
  }

  lines
}
