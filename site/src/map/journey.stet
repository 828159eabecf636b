// The story of one raindrop.
import ../sheet { Point }
import ../water/catchments
import ../water/drainage { Drainage }
import ../water/terrain { Cell }
import ./atlas { Atlas }
import ./gazetteer { Gazetteer }
import ./heights { altitude }
import ./nameable
import ./names
import ./outlines { Outline }

// A lake on the way, and where it spills.
pub data Crossing { name: Text?, outlet: Point, meters: Int }

pub type Sight = river(Text) | lake(Crossing) | town(Text)

// `catchment` goes round the `gathered` cells whose rain passes the place where the drop fell.
pub data Journey {
  points: List<Point>,
  altitudes: List<Int>,
  sights: List<Sight>,
  gathered: Int,
  catchment: List<Outline>,
}

// A drop that falls in the sea has no journey.
pub fn Journey.from(atlas: Atlas, gazetteer: Gazetteer, start: Cell) -> Journey? {
  water = atlas.water
  trip = water.trip(start)
  if water.is_sea(start) { return none }
  points = atlas.line(trip)
  Journey {
    altitudes: trip.map(cell => altitude(water, cell)),
    sights: sights(atlas, gazetteer, trip, points),
    points,
    gathered: water.counts[start],
    catchment: catchment(water, start),
  }
}

pub fn Journey.steps(self) -> Int { @points.size - 1 }

// How many cells the drop has left behind, when this share of its journey is done.
pub fn Journey.step_at(self, progress: F64) -> Int {
  (progress * F64(@steps())).floor().to_int_clamped(0, @steps())
}

pub fn Journey.point_at(self, progress: F64) -> Point {
  step = @step_at(progress)
  @points[step].mix(@points[min(step + 1, @steps())], progress * F64(@steps()) - F64(step))
}

pub fn Journey.crossings(self) -> List<Crossing> {
  @sights.filter_map(sight => if sight is :lake(crossing) { crossing } else { none })
}

// A lake or a river is told where the drop enters it, and a town where the drop comes closest.
fn sights(atlas: Atlas, gazetteer: Gazetteer, trip: [Cell], line: [Point]) -> List<Sight> {
  var found = List<(Int, Sight)>()
  for step, cell in trip[..trip.size - 1] {
    if atlas.nameable.lake_over(cell) is some(lake)
        and (step == 0 or atlas.nameable.lake_over(trip[step - 1]) != lake) {
      outlet = atlas.water.spill(cell).outlet
      found.push(
        (
          step,
          :lake(Crossing {
            name: gazetteer.name_of(lake),
            outlet: atlas.bends.at(outlet),
            meters: altitude(atlas.water, outlet),
          }),
        )
      )
    }

    river = atlas.nameable.river_through(cell)
    if step > 0 and atlas.nameable.river_through(trip[step - 1]) == river { continue }
    if gazetteer.name_of(river) is some(name) { found.push((step, :river(name))) }
  }

  // On a lake, the ruled line is a truer way than the middles of the cells.
  points = List.filled_by(trip.size, step => if atlas.water.is_lake(trip[step]) {
    line[step]
  } else {
    sheet.center(trip[step])
  })

  for town in gazetteer.towns() {
    gaps = points.map(point => sheet.distance(point, town.pin.point()))
    least = gaps.min() else panic("a trip has a cell")
    if least <= nameable.reach and gaps.find(least) is some(step) {
      found.push((step, :town(town.text)))
    }
  }

  found.sorted_by(((step, _)) => step).map(((_, sight)) => sight)
}

fn catchment(water: Drainage, start: Cell) -> List<Outline> {
  is_upstream = catchments.mark(water, start)
  outlines.around(cell => is_upstream[cell])
}

pub fn Journey.story(self) -> List<Text> {
  var lines: List<Text> = [
    "It lands at {@altitudes[0].with_commas()} m, on a spot that drains {@gathered.with_commas()} km².",
  ]
  for sight in @sights {
    lines.push(match sight {
      :river(name) => "It follows {names.with_article(name)}."
      :lake(crossing) => "It crosses {crossing.name else "a lake"}, which spills at {crossing.meters.with_commas()} m."
      :town(name) => "It passes {name}."
    })
  }

  lines.push("It reaches the sea after {sheet.kilometers(@steps()).with_commas()} km.")
  lines
}
