// The story of one raindrop.
import ../sheet { Point }
import ../water/catchments
import ../water/drainage { Drainage }
import ../water/terrain { Cell }
import ./atlas { Atlas }
import ./outlines { Outline }
import ./places { altitude }

// A lake on the way, and where it spills.
pub data Crossing { name: Text?, outlet: Point, meters: Int }

// `catchment` goes round the `gathered` cells whose rain passes the place where the drop fell.
pub data Journey {
  points: List<Point>,
  altitudes: List<Int>,
  crossings: List<Crossing>,
  river: Text?,
  gathered: Int,
  catchment: List<Outline>,
}

// A drop that falls in the sea has no journey.
pub fn Journey.from(atlas: Atlas, start: Cell) -> Journey? {
  water = atlas.water
  trip = water.trip(start)
  [.., mouth, _] = trip else return none
  Journey {
    points: trip.map(cell => atlas.bends.at(cell)),
    altitudes: trip.map(cell => altitude(water, cell)),
    crossings: crossings(atlas, trip),
    river: atlas.places.rivers.first_where(river => river.mouth == mouth)?.name,
    gathered: water.counts[start],
    catchment: catchment(water, start),
  }
}

pub fn Journey.steps(self) -> Int { @points.size - 1 }

// How many cells the drop has left behind, when this share of its journey is done.
pub fn Journey.step_at(self, progress: F64) -> Int {
  (progress * F64(@steps())).floor().to_int_clamped(0, @steps())
}

pub fn Journey.point_at(self, progress: F64) -> Point {
  step = @step_at(progress)
  @points[step].mix(@points[min(step + 1, @steps())], progress * F64(@steps()) - F64(step))
}

fn crossings(atlas: Atlas, trip: [Cell]) -> List<Crossing> {
  water = atlas.water
  var found = List<Crossing>()
  for step, cell in trip {
    if not water.is_lake(cell) or (step > 0 and water.is_lake(trip[step - 1])) { continue }
    outlet = water.spill(cell).outlet
    found.push(Crossing {
      name: atlas.places.lakes.first_where(named => named.lake.cells.has(cell))?.name,
      outlet: atlas.bends.at(outlet),
      meters: altitude(water, outlet),
    })
  }

  found
}

fn catchment(water: Drainage, start: Cell) -> List<Outline> {
  is_upstream = catchments.mark(water, start)
  outlines.around(cell => is_upstream[cell])
}

pub fn Journey.story(self) -> List<Text> {
  var lines: List<Text> = [
    "It lands at {@altitudes[0].with_commas()} m, on a spot that drains {@gathered.with_commas()} km².",
  ]
  for crossing in @crossings {
    lines.push(
      "It crosses {crossing.name else "a pool"}, which spills at {crossing.meters.with_commas()} m."
    )
  }

  way = if @river is some(name) { " by the {name}" } else { "" }
  lines.push("It reaches the sea{way} after {sheet.kilometers(@steps()).with_commas()} km.")
  lines
}
