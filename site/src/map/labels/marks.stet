// The signs for towns and peaks.
import ../../sheet { Point }
import ../../sketch { Kind }
import ../atlas { Atlas }
import ../gazetteer { Gazetteer }

// One of the mapmaker's has its `age`, which is its name's place in the sketch's names.
pub data Mark { kind: Kind, point: Point, age: Size? = none }

pub fn all(atlas: Atlas, gazetteer: Gazetteer) -> List<Mark> {
  var found = atlas.auto_named.peaks
    .filter(peak => gazetteer.given_to(peak.thing()) is none)
    .map(peak => Mark { kind: :peak, point: sheet.center(peak.cell) })
  for age, entry in gazetteer.entries {
    match (entry.name.kind, entry.standing) {
      (:peak, :on(peak)) => found.push(Mark { kind: :peak, point: sheet.center(peak.cell), age })
      (:town, :at_its_pin) => found.push(Mark { kind: :town, point: entry.name.pin.point(), age })
      else => {}
    }
  }

  found
}
