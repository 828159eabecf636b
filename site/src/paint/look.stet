// The choices that change how the map is painted, but not what's on it.
import json { Json }
import ../map/auto_named { least_auto_named_river }

pub table Tint | label: Str {
  height       | "Height"
  basin        | "Basins"
}

pub Tint is Json

pub type Detail = Int where 0 <= it <= 4

pub data Look {
  tint: Tint = :height,
  detail: Detail = 2,
  has_names: Bool = true,
  has_made_up_names: Bool = true,
}

pub Look is Json

pub table Names | label: Str {
  shown         | "All"
  mine          | "Mine"
  hidden        | "None"
}

// The choice is kept as two switches, since earlier versions of the page kept just the first.
pub fn Look.names(self) -> Names {
  if not @has_names { :hidden } else if @has_made_up_names { :shown } else { :mine }
}

pub fn Look.with_names(self, names: Names) -> Look {
  claim result.names() == names

  Look { ..self, has_names: names != :hidden, has_made_up_names: names != :mine }
}

pub fn Look.shows(self, is_mine: Bool) -> Bool { @has_names and (is_mine or @has_made_up_names) }

// Even with the least detail, every river that has a made-up name is inked.
const least_counts: [u32; 5] = [least_auto_named_river, 90, 55, 28, 12]

// How many cells a stream has to drain before it's inked.
pub fn Look.least_count(self) -> u32 { least_counts[@detail] }
