// The choices that change how the map is painted, but not what's on it.
import json { Json }
import ../map/places

pub table Tint | label: Str {
  height       | "Height"
  basin        | "Basins"
}

pub Tint is Json

pub type Detail = Int where 0 <= it <= 4

pub data Look { tint: Tint = :height, detail: Detail = 2, has_names: Bool = true }
pub Look is Json

// Even with the least detail, every named river is inked.
const least_counts: [u32; 5] = [places.least_river_count, 90, 55, 28, 12]

// How many cells a stream has to drain before it's inked.
pub fn Look.least_count(self) -> u32 { least_counts[@detail] }
