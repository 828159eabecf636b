// How high a place is, and whether it's the top of a mountain.
import ../land/erosion { meters }
import ../water/drainage { Drainage }
import ../water/terrain { Cell }

const least_peak_meters = 600.0

// The height of a cell's surface, to the nearest meter.
pub fn altitude(water: Drainage, cell: Cell) -> Int {
  meters(water.level(cell)).round().to_int_clamped()
}

pub fn is_hilltop(water: Drainage, cell: Cell) -> Bool {
  meters(water.ground(cell)) >= least_peak_meters
    and water.terrain.neighbors(cell).all(other => water.level(other) <= water.ground(cell))
}
