// What the Name tool finds at a spot, and what typing a name there does.
import ../sheet { Point }
import ../sketch { Dot, Kind, Name, Naming, Spelling }
import ./atlas { Atlas }
import ./gazetteer { Gazetteer }
import ./labels/label { Label }

// `present` is what it's called now, which may be made up, or nothing.
pub data Offer { kind: Kind, pin: Dot, present: Text = "", mine: Name? = none }

pub fn Offer.of(name: Name) -> Offer {
  Offer { kind: name.kind, pin: name.pin, present: name.text, mine: name }
}

// The nearest comes first, and then a new town and a new region.
pub fn at(atlas: Atlas, gazetteer: Gazetteer, pressed: Dot) -> List<Offer> {
  point = pressed.point()
  var offers = [Kind.river, Kind.lake, Kind.peak]
    .filter_map(kind => atlas.nearest(kind, point))
    .sorted_by(found => sheet.distance(sheet.center(found.spot), point))
    .map(found => Offer {
      kind: found.thing.kind,
      pin: Dot.near(sheet.center(found.spot)),
      present: gazetteer.name_of(found.thing) else "",
      mine: gazetteer.given_to(found.thing),
    })

  if atlas.is_dry(point) { offers.push(Offer { kind: :town, pin: pressed }) }
  offers.push(Offer { kind: :region, pin: pressed })
  offers
}

// A blank removes the mapmaker's name, if there is one.
pub fn Offer.answered(self, typed: Spelling?) -> Naming? {
  match (@mine, typed) {
    (some(name), some(text)) => :rename(name, text)
    (some(name), none) => :remove(name)
    (none, some(text)) => :add(Name { kind: @kind, text, pin: @pin })
    (none, none) => none
  }
}

// `place` is where it's seen. A region's lettering may have slid away from its pin to find room.
pub data Movable { name: Name, place: Point }

// The town or region that's pressed, if any. That's by its name, or within `reach` of its pin if
// it has a mark there or its name has no room.
pub fn movable_at(gazetteer: Gazetteer, placed: [Label], point: Point, reach: F64) -> Movable? {
  var gaps = List<(F64, Movable)>()
  for age, entry in gazetteer.entries {
    if entry.standing != :at_its_pin { continue }
    (name, pin) = (entry.name, entry.name.pin.point())
    label = placed.first_where(it => it.age == age)
    if label is some(written) and written.distance_to(point) <= reach / 4.0 {
      place = if name.kind == :town { pin } else { written.middle }
      gaps.push((written.distance_to(point), Movable { name, place }))
    }

    to_pin = sheet.distance(pin, point)
    if (name.kind == :town or label is none) and to_pin <= reach {
      gaps.push((to_pin, Movable { name, place: pin }))
    }
  }

  gaps.min_by(((gap, _)) => gap)?.1
}

// A town goes just where it's dropped. A region's name is long, so it moves as far as the hand did.
pub fn Movable.pin_after_drag(self, from: Point, to: Point) -> Dot {
  pin = Dot.near(if @name.kind == :town { to } else { @place + (to - from) })

  // A name that's put back where it was seen hasn't been moved.
  if pin == Dot.near(@place) { @name.pin } else { pin }
}
