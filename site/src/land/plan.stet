// Says what each cell was drawn as. However the ground is raised and worn, it has to keep to this.
import ../sheet
import ../water/drainage { Drainage }
import ../water/terrain { Cell, Height, Terrain, lake_bed }
import ./field { Field }

pub type Zone = sea | lake | land

// `steps` has the length of a way by sea from each cell to the sheet's edge.
pub type Plan { pub readonly zones: List<Zone>, steps: ProofOnly<List<Int>> }
  claim @zones.size == sheet.cell_count
  claim every cell in 0..Cell(sheet.cell_count) {
    if sheet.is_on_edge(cell) { @zones[cell] == :sea }
  }
  // No sea is landlocked, so a river that reaches it hasn't vanished into a hole.
  claim is_sea_open(@zones, @steps)
  // Water that touches the sea is sea.
  claim every cell in 0..Cell(sheet.cell_count) {
    if @zones[cell] == :sea { has_no_lake_beside(@zones, cell) }
  }

spec fn is_sea_open(zones: [Zone], steps: [Int]) -> Bool {
  steps.size == sheet.cell_count and every cell in 0..Cell(sheet.cell_count) {
    if zones[cell] == :sea and not sheet.is_on_edge(cell) {
      any other in 0..Cell(sheet.cell_count) {
        touches(cell, other) and zones[other] == :sea and steps[other] < steps[cell]
      }
    }
  }
}

spec fn has_no_lake_beside(zones: [Zone], cell: Cell) -> Bool {
  every other in 0..Cell(sheet.cell_count) {
    if touches(cell, other) { zones[other] != :lake }
  }
}

spec fn touches(a: Int, b: Int) -> Bool {
  gap = (a - b).abs()
  gap == 1 or gap == sheet.stride or gap == sheet.stride + 1
}

// The sea is all the water that a ship could reach from the edge of the sheet.
pub fn Plan.of(dryness: Field) -> Plan {
  claim every cell in 0..Cell(sheet.cell_count) {
    (result.zones[cell] == :land) == (not sheet.is_on_edge(cell) and dryness[cell] > 0.0)
  }

  cells = List.filled_by(sheet.cell_count, cell => Cell(cell))
  var zones = cells.map(cell => if sheet.is_on_edge(cell) {
    Zone.sea
  } else if dryness[cell] > 0.0 {
    :land
  } else {
    :lake
  })

  var steps: ProofOnly<List<Int>> = proof_only(List.filled(sheet.cell_count, 0))
  var waiting = cells.filter(cell => sheet.is_on_edge(cell))
  while waiting.pop() is some(cell) {
    invariant is_sound(dryness, zones, steps, waiting)
    invariant every at in 0..Cell(sheet.cell_count) { is_remembered(zones, waiting, at) }

    for done, step in sheet.compass {
      invariant is_sound(dryness, zones, steps, waiting) and zones[cell] == :sea
      invariant every at in 0..Cell(sheet.cell_count) {
        at == cell or is_remembered(zones, waiting, at)
      }

      invariant every taken in sheet.compass[..done] { zones.get(Int(cell) + taken) != :lake }

      other = Int(cell) + step
      if 0 <= other < sheet.cell_count and zones[other] == :lake {
        zones[other] = :sea
        steps = proof_only(steps.with_item_at(other, steps[cell] + 1))
        waiting.push(Cell(other))
      }
    }
  }

  Plan { zones, steps }
}

// What's true all through the search. Each step turns a lake's cell to sea, which bounds the steps.
spec fn is_sound(dryness: Field, zones: [Zone], steps: [Int], waiting: [Cell]) -> Bool {
  zones.size == sheet.cell_count
    and is_sea_open(zones, steps)
    and (every taken in steps {
      0 <= taken <= zones.size - zones.count(zone => zone == :lake)
    })
    and (every cell in waiting { cell < zones.size and zones[cell] == :sea })
    and every cell in 0..Cell(sheet.cell_count) {
      if sheet.is_on_edge(cell) {
        zones[cell] == :sea
      } else {
        (zones[cell] == :land) == (dryness[cell] > 0.0)
      }
    }
}

// A cell of the sea is waiting its turn, unless the sea has already spread from it.
spec fn is_remembered(zones: [Zone], waiting: [Cell], cell: Cell) -> Bool {
  zones[cell] != :sea or waiting.has(cell) or has_no_lake_beside(zones, cell)
}

// The height that's nearest to `wanted`, of those that the cell's zone allows.
pub fn Plan.height(self, cell: Cell, wanted: Height) -> Height {
  match @zones[cell] {
    :sea => 0
    :lake => lake_bed
    :land => max(wanted, lake_bed + 1)
  }
}

pub spec fn Plan.is_kept_by(self, terrain: Terrain) -> Bool {
  sheet.frames(terrain) and every cell in 0..terrain.size() {
    terrain.is_sea(cell) == (@zones[cell] == :sea)
      and (terrain.heights[cell] == lake_bed) == (@zones[cell] == :lake)
  }
}

pub proof fn lakes_are_full(plan: Plan, water: Drainage) {
  require plan.is_kept_by(water.terrain)
  claim every cell in 0..water.size() {
    if plan.zones[cell] == :lake { water.is_lake(cell) }
  }

  // The flood can only reach a drawn lake over land, so it's already above the bed.
  prove every rank in 0..water.routes.order.size {
    water.is_sea(water.routes.order[rank]) or water.level(water.routes.order[rank]) > lake_bed
  }
}
