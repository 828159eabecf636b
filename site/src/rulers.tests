// Finds and measures things on a map, for the tests.
import vectors { vec2 }
import ./map/atlas { Atlas }
import ./map/gazetteer { Gazetteer }
import ./map/journey { Journey }
import ./sheet { Point }
import ./sketch { Name }
import ./water/terrain { Cell }

pub fn cell(x: F64, y: F64) -> Cell { sheet.cell_at(vec2(x, y)) }

// How far a point is from the nearest part of a straight line, in kilometers.
pub fn kilometers_off(point: Point, from: Point, to: Point) -> F64 {
  share = ((point - from).dot(to - from) / (to - from).length_squared()).clamp(0.0, 1.0)
  sheet.distance(point, from.mix(to, share)) / 2.79181
}

pub fn journey_on(atlas: Atlas, start: Cell, names: [Name] = []) -> Journey? {
  Journey.from(atlas, Gazetteer.of(atlas, names), start)
}
