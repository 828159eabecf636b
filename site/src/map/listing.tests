import ../doodles { lake_district, name, scribbles, stroke, wide_island }
import ../samples
import ../sketch { Dot, Name }

fn described(atlas: Atlas, names: [Name]) -> List<Text> {
  gazetteer = Gazetteer.of(atlas, names)
  gazetteer.entries.map(entry => describe(atlas, gazetteer, entry))
}

test "a brook that ends in a wide lake isn't credited with the lake" {
  atlas = Atlas.of(wide_island([stroke(:water, [(250, 180), (700, 180), (700, 460), (250, 460)])]))
  expect described(atlas, [name(:river, "Brook", 387, 187)])
    == ["River, 12 km, drains 54 km², flows into Lake Isdra"]
}

test "a river that joins one whose name begins with The doesn't add another" {
  names = [name(:river, "The Long Water", 592, 434), name(:river, "Wend", 531, 405)]
  expect described(Atlas.of(samples.example()), names)[1]
    == "River, 142 km, drains 5,202 km², joins The Long Water"
}

test "the newer of two names on a peak waits until the older is removed" {
  atlas = Atlas.of(samples.example())
  (gull, tern) = (name(:peak, "Gull Rock", 130, 117), name(:peak, "Tern Rock", 132, 118))
  expect described(atlas, [gull, tern])
    == ["Peak, 823 m", "Waiting, because that peak is Gull Rock"]
  expect described(atlas, [tern]) == ["Peak, 823 m"]
}

test "a town that's midway between two cells has the height of the eastern one" {
  towns = [name(:town, "West", 404, 194), name(:town, "Midway", 405, 194)]
  expect described(Atlas.of(samples.example()), towns) == ["Town, 2,451 m", "Town, 2,056 m"]
}

// What the list should say, by following a drop from the river's spring for as long as it's on it.
fn by_a_drop(atlas: Atlas, gazetteer: Gazetteer, river: Thing) -> Text {
  trip = atlas.water.trip(atlas.course(river).last() else panic("a river has a spring"))
  var steps = 0, dry_steps = 0
  while not atlas.water.is_sea(trip[steps]) and atlas.nameable.river_through(trip[steps]) == river {
    steps += 1
    if not atlas.water.is_lake(trip[steps - 1]) { dry_steps = steps }
  }

  var ending = ""
  if atlas.nameable.lake_over(trip[dry_steps]) is some(lake) {
    (steps, ending) = (dry_steps, ", flows into {gazetteer.name_of(lake) else "a lake"}")
  } else if not atlas.water.is_sea(trip[steps])
      and gazetteer.name_of(atlas.nameable.river_through(trip[steps])) is some(greater) {
    ending = ", joins the {greater}"
  }

  drained = Int(atlas.water.counts[trip[steps - 1]])
  "River, {sheet.kilometers(steps).with_commas()} km, drains {drained.with_commas()} km²{ending}"
}

test "every river that can be named is listed as a drop from its spring finds it" {
  set_time_limit(120s)
  var lines = List<Text>()
  for sketch in [
    samples.example(), lake_district(), samples.surprise(1), scribbles(1), scribbles(2),
  ] {
    atlas = Atlas.of(sketch)
    var names = Map<Thing, Name>()
    for cell in atlas.water.routes.order {
      if not atlas.water.is_dry(cell) or atlas.water.counts[cell] < 50 { continue }
      river = atlas.nameable.river_through(cell)
      names[river] = Name {
        kind: :river,
        text: "Ea {river.cell}",
        pin: Dot.near(sheet.center(cell)),
      }
    }

    gazetteer = Gazetteer.of(atlas, names.values())
    for age, river in names.keys() {
      line = describe(atlas, gazetteer, gazetteer.entries[age])
      expect line == by_a_drop(atlas, gazetteer, river)
      lines.push(line)
    }
  }

  for ending in ["flows into Lake", "flows into a lake", "joins the"] {
    expect lines.count(line => line.contains(ending)) >= 3
  }
}
