// What everything on a map is called. The lettering, the table, the list and a drop's story all ask
// here, so they can't disagree.
import unicode
import ../sketch { Name }
import ../water/terrain { Cell }
import ./atlas { Atlas }
import ./nameable { Thing }
import ./names { lengthened }

// Where one of the mapmaker's names is. In the last three cases it's waiting, off the map.
pub type Standing = on(Thing) | at_its_pin | behind_older(Thing) | nothing_near | under_water

pub data Entry { name: Name, standing: Standing }

// `entries` has the mapmaker's names, oldest first, and `given` has those that are on a thing.
pub type Gazetteer {
  pub readonly entries: List<Entry>,
  given: Map<Thing, Name>,
  made_up: Map<Thing, Text>,
}
  claim are_settled(@entries, @given)

// No two names are on one thing, and a name only gives way to an older one that shows there.
spec fn are_settled(entries: [Entry], given: Map<Thing, Name>) -> Bool {
  (every age, entry in entries {
    match entry.standing {
      :on(thing) => given.get(thing) == entry.name
        and every older in 0..age { entries[older].standing != :on(thing) }
      :behind_older(thing) => any older in 0..age { entries[older].standing == :on(thing) }
      else => true
    }
  })
    and every thing, _ in given {
      any entry in entries { entry.standing == :on(thing) }
    }
}

pub fn Gazetteer.of(atlas: Atlas, names: [Name]) -> Gazetteer {
  // Whatever the map is like, no name is lost or altered.
  claim result.entries.size == names.size
  claim every age, entry in result.entries { entry.name == names[age] }

  // Each has the standing that it would have alone, unless an older name is on its thing.
  claim every entry in result.entries { is_due(standing_alone(atlas, entry.name), entry.standing) }

  var entries = List<Entry>(), given = Map<Thing, Name>()
  for name in names {
    var standing = standing_alone(atlas, name)
    if standing is :on(thing) {
      if given.has(thing) { standing = :behind_older(thing) } else { given[thing] = name }
    }

    entries.push(Entry { name, standing })
  }

  Gazetteer { entries, given, made_up: made_up_names(atlas, names) }
}

spec fn is_due(alone: Standing, standing: Standing) -> Bool {
  standing == alone or (alone is :on(thing) and standing == :behind_older(thing))
}

fn standing_alone(atlas: Atlas, name: Name) -> Standing {
  pin = name.pin.point()
  match name.kind {
    :region => :at_its_pin
    :town => if atlas.is_dry(pin) { :at_its_pin } else { :under_water }
    else => if atlas.nearest(name.kind, pin) is some(found) {
      :on(found.thing)
    } else {
      :nothing_near
    }
  }
}

fn made_up_names(atlas: Atlas, mine: [Name]) -> Map<Thing, Text> {
  all = atlas.auto_named.peaks.map(peak => (peak.thing(), peak.name))
    + atlas.auto_named.lakes.map(named => (named.thing(), named.name))
    + atlas.auto_named.rivers.map(river => (river.thing(), river.name))
  taken = Set.of(mine.map(name => unicode.trim(name.text).lower_ascii()))
  Map.of(all, ((thing, text)) => {
    var free = text
    while taken.has(free.lower_ascii()) { free = lengthened(free) }
    (thing, free)
  })
}

// The mapmaker's name for a thing.
pub fn Gazetteer.given_to(self, thing: Thing) -> Name? { @given.get(thing) }

pub fn Gazetteer.name_of(self, thing: Thing) -> Text? {
  claim every entry in @entries {
    if entry.standing == :on(thing) { result == entry.name.text }
  }

  if @given.get(thing) is some(name) { name.text } else { @made_up.get(thing) }
}

// The made-up names that haven't been replaced: the peaks', the lakes' and then the rivers'.
pub fn Gazetteer.still_made_up(self) -> List<(Thing, Text)> {
  claim every (thing, text) in result { @given_to(thing) is none and @name_of(thing) == text }

  @made_up.keys().filter(thing => not @given.has(thing)).map(thing => (thing, @made_up[thing]))
}

// The towns that aren't under water.
pub fn Gazetteer.towns(self) -> List<Name> {
  @entries
    .filter(entry => entry.name.kind == :town and entry.standing == :at_its_pin)
    .map(entry => entry.name)
}

// The cells of each river that the mapmaker has named, and of its way on to the sea, so that its
// ink doesn't stop in a field.
pub fn Gazetteer.named_streams(self, atlas: Atlas) -> List<Cell> {
  var cells = Set<Cell>()
  for thing, _ in @given {
    if thing.kind != :river { continue }
    var here = atlas.course(thing).last() else panic("a river has a spring")
    while not atlas.water.is_sea(here) and cells.add(here) { here = atlas.water.downstream(here) }
  }

  cells.keys()
}
