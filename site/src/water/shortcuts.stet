// The rules for water that goes straight across a lake.
import ./catchments
import ./drainage { Drainage }
import ./terrain { Cell }

// Whether no cell of a lake has a neighbor by which its way to the outlet would be shorter.
pub spec fn are_taken(water: Drainage) -> Bool {
  every cell in 0..water.size() {
    if water.is_lake(cell) {
      (if water.terrain.touches(cell, water.spill(cell).outlet) {
        water.spill(cell).current.size == 1
      })
        and every other in 0..water.size() {
          if water.is_lake(other) and water.terrain.touches(cell, other) {
            water.spill(cell).current.size <= water.spill(other).current.size + 1
          }
        }
    }
  }
}

// No boat could get from a cell of a lake to its outlet in fewer steps than the water does.
pub proof fn no_way_is_shorter(water: Drainage, voyage: [Cell]) {
  require are_taken(water) and water.is_voyage(voyage)
  require water.lands_on(voyage, water.spill(voyage[0]).outlet)
  claim water.spill(voyage[0]).current.size <= voyage.size

  drainage.has_one_outlet(water, voyage)
  prove every step in 0..voyage.size {
    water.spill(voyage[0]).current.size <= step + water.spill(voyage[step]).current.size
  }
}

// Whether the two have the same ground, surfaces and outlets, and the same streams on dry land.
pub spec fn differ_only_on_lakes(before: Drainage, after: Drainage) -> Bool {
  after.terrain == before.terrain and every cell in 0..before.size() {
    after.level(cell) == before.level(cell)
      and after.routes.outlets[cell] == before.routes.outlets[cell]
      and if not before.is_lake(cell) { after.downstream(cell) == before.downstream(cell) }
  }
}

// However its water gets across, a lake sends the same land's rain to its outlet.
pub proof fn dry_land_drains_as_much(before: Drainage, after: Drainage, spot: Cell) {
  require differ_only_on_lakes(before, after) and spot < before.size() and not before.is_lake(spot)
  claim after.counts[spot] == before.counts[spot]

  is_upstream = catchments.mark(before, spot)

  // A cell of a lake is upstream just if its outlet is.
  prove every rank in 0..before.routes.order.size {
    is_upstream.get(before.routes.outlets[before.routes.order[rank]])
      == is_upstream[before.routes.order[rank]]
  }

  catchments.adds_up(after, spot, is_upstream)
}

// If each cell of a lake is a step further than the next, those steps are the length of its
// current.
pub proof fn counts_down(water: Drainage, steps: [u32], start: Cell) {
  require steps.size == water.size() and start < water.size() and water.is_lake(start)
  require every cell in 0..water.size() {
    steps[cell] == if water.is_lake(cell) { steps[water.downstream(cell)] + 1 } else { 0 }
  }

  claim water.spill(start).current.size == steps[start]

  current = water.spill(start).current
  prove every step in 0..current.size { steps[current[step]] + step == steps[start] }
}
