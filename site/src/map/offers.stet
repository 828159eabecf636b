// What the Name tool finds at a spot, and what typing a name there does.
import ../sheet
import ../sketch { Dot, Kind, Name, Naming, Spelling }
import ./atlas { Atlas }
import ./gazetteer { Gazetteer }

// `present` is what it's called now, which may be made up, or nothing.
pub data Offer { kind: Kind, pin: Dot, present: Text = "", mine: Name? = none }

pub fn Offer.of(name: Name) -> Offer {
  Offer { kind: name.kind, pin: name.pin, present: name.text, mine: name }
}

// The nearest comes first, and then a new town and a new region.
pub fn at(atlas: Atlas, gazetteer: Gazetteer, pressed: Dot) -> List<Offer> {
  point = pressed.point()
  var offers = [Kind.river, Kind.lake, Kind.peak]
    .filter_map(kind => atlas.nearest(kind, point))
    .sorted_by(found => sheet.distance(sheet.center(found.spot), point))
    .map(found => Offer {
      kind: found.thing.kind,
      pin: Dot.near(sheet.center(found.spot)),
      present: gazetteer.name_of(found.thing) else "",
      mine: gazetteer.given_to(found.thing),
    })

  if atlas.is_dry(point) { offers.push(Offer { kind: :town, pin: pressed }) }
  offers.push(Offer { kind: :region, pin: pressed })
  offers
}

// A blank removes the mapmaker's name, if there is one.
pub fn Offer.answered(self, typed: Spelling?) -> Naming? {
  match (@mine, typed) {
    (some(name), some(text)) => :respell(name, text)
    (some(name), none) => :remove(name)
    (none, some(text)) => :add(Name { kind: @kind, text, pin: @pin })
    (none, none) => none
  }
}
