// Lets rain work on a smooth landscape. Streams cut valleys, and valleys gather streams, which is
// what makes rivers branch. The rules of drainage are applied afresh to whatever is left.
// Here water follows a hollow's bed, since that's where it cuts a channel.
import ../sheet
import ../water/drainage { Drainage }
import ../water/lakes
import ../water/terrain { Cell, Height, Terrain }
import ./coast { Coast }
import ./field { Field }
import ./plan { Plan }

const ages = 3

// How hard a stream cuts, for its size.
const bite = 0.14

// A hollow with fewer meters of water than this, or fewer cells, is drained by its own stream.
const least_lasting_depth = 50.0
const least_lasting_size = 30

pub fn weathered(take ground: Field, coast: Coast) -> Terrain {
  claim coast.plan.is_kept_by(result)

  for _ in 0..ages {
    water = Drainage(terrain_of(ground, coast.plan))
    widen_valleys(edit ground, cuts(ground, water))
    drain_puddles(edit ground, water, lasting_lakes(water, coast))
  }

  terrain_of(ground, coast.plan)
}

pub fn meters(height: Height) -> F64 { F64(height) / 100.0 }

fn terrain_of(ground: Field, plan: Plan) -> Terrain {
  claim plan.is_kept_by(result)

  heights = List.filled_by(
    sheet.cell_count,
    cell => plan.height(Cell(cell), Height((ground[cell] * 100.0).ceil().to_int_clamped())),
  )

  Terrain { stride: sheet.stride, heights }
}

// The share of its height that each cell loses, as it's worn toward the next one downstream. That's
// more where more water passes.
fn cuts(ground: Field, water: Drainage) -> Field {
  var shares = field.flat(0.0)
  for cell in water.routes.order {
    if not water.is_dry(cell) { continue }
    next = water.downstream(cell)
    floor = if water.is_lake(next) {
      meters(water.level(next))
    } else {
      ground[next] * (1.0 - shares[next])
    }

    power = min(bite * (F64(water.counts[cell]).sqrt() - 1.0), 3.0)
    shares[cell] = max(1.0 - floor / ground[cell], 0.0) * power / (1.0 + power)
  }

  shares
}

// A stream's banks slump after it, and so it captures the streams that run beside it.
fn widen_valleys(edit ground: Field, shares: Field) {
  for cell, slump in field.blurred(shares, 1.2) {
    ground[cell] *= (-0.5 * shares[cell] - slump).exp()
  }
}

// Cuts a channel out of each shallow hollow, or the plains would be covered in ponds.
fn drain_puddles(edit ground: Field, water: Drainage, is_kept: [Bool]) {
  for cell in reverse water.routes.order {
    next = water.downstream(cell)
    if is_kept[cell] or water.is_sea(next) { continue }
    ground[next] = min(ground[next], ground[cell] * 0.998)
  }
}

// Marks the cells of each lake that's large and deep, or that the mapmaker drew.
fn lasting_lakes(water: Drainage, coast: Coast) -> List<Bool> {
  var is_kept = List.filled(water.size(), false)
  for lake in lakes.find(water) {
    is_puddle = meters(lake.depth) < least_lasting_depth or lake.cells.size < least_lasting_size
    if is_puddle and lake.cells.all(cell => coast.dryness[cell] > 0.0) { continue }
    for cell in lake.cells { is_kept[cell] = true }
  }

  is_kept
}
