import ../doodles { name, stroke }
import ../samples
import ../sketch { Sketch }

const harn = name(:river, "Harn", 592, 434)
const wend = name(:river, "Wend", 531, 405)

// What each of the places that have a made-up name is called.
fn place_names(atlas: Atlas, names: [Name]) -> List<Text> {
  gazetteer = Gazetteer.of(atlas, names)
  gazetteer.made_up.keys().filter_map(thing => gazetteer.name_of(thing))
}

fn standings(sketch: Sketch, names: [Name]) -> List<Standing> {
  Gazetteer.of(Atlas.of(sketch), names).entries.map(entry => entry.standing)
}

test "a name replaces the made-up one of its own thing, and no other" {
  atlas = Atlas.of(samples.example())
  before = place_names(atlas, [])
  for (mine, replaced) in [
    (harn, "Selund"),
    (name(:lake, "The Deep", 620, 255), "Lake Wenara"),
    (name(:peak, "Old Tooth", 351, 189), "Mount Perach"),
  ] {
    expect before.has(replaced)
    expect place_names(atlas, [mine])
      == before.map(it => if it == replaced { "{mine.text}" } else { it })
  }

  expect place_names(atlas, [wend, name(:town, "Wenara", 560, 410)]) == before
}

test "a made-up name that's the same as one of mine gives way, even if mine is waiting" {
  atlas = Atlas.of(samples.example())
  mine = [
    name(:town, "Isund", 560, 410),
    name(:region, "LAKE SELIEL", 400, 600),
    name(:peak, "Rosiel", 10, 10),
    name(:region, "Nyrosiel", 40, 60),
  ]
  expect place_names(atlas, mine) == place_names(atlas, []).map(it => copy match it {
    "Isund" => "Nyisund"
    "Lake Seliel" => "Lake Nyseliel"
    "Rosiel" => "Nynyrosiel"
    else => it
  })
}

test "when two names fall on one river, the older shows" {
  sketch = samples.example()
  expect standings(sketch, [harn, wend]) is [:on(first), :on(second)] and first != second
  names = each([harn, wend], [wend, harn])
  gazetteer = Gazetteer.of(Atlas.of(sketch.plus(stroke(:ridge, [(300, 400), (380, 420)]))), names)
  [:on(river), :behind_older(same)] =
    gazetteer.entries.map(entry => entry.standing) else panic("one should wait")
  expect river == same and gazetteer.name_of(river) == names[0].text
}

test "a town waits under a lake or the sea, and on open sea only a region shows" {
  towns = [
    name(:town, "Ford", 560, 410), name(:town, "Ys", 620, 255), name(:town, "Lyonesse", 400, 600),
  ]
  expect standings(samples.example(), towns) == [:at_its_pin, :under_water, :under_water]
  names = [
    harn,
    name(:lake, "Deep", 0, 0),
    name(:peak, "Tor", 960, 640),
    name(:region, "Main", 0, 640),
  ]
  expect standings(Sketch { strokes: [] }, names)
    == [:nothing_near, :nothing_near, :nothing_near, :at_its_pin]
}

test "a named river's ink runs from its spring to the sea" {
  atlas = Atlas.of(samples.example())
  gazetteer = Gazetteer.of(atlas, [wend, name(:lake, "The Deep", 620, 255), harn])
  var wanted = Set<Cell>()
  for mine in [wend, harn] {
    course = atlas.course(atlas.nearest(:river, mine.pin.point())?.thing else panic("no river"))
    for cell in atlas.water.trip(course[course.size - 1]) {
      if not atlas.water.is_sea(cell) { wanted.add(cell) }
    }
  }

  expect gazetteer.named_streams(atlas).sorted() == wanted.keys().sorted()
  expect Gazetteer.of(atlas, [wend]).named_streams(atlas).has(atlas.auto_named.rivers[0].mouth)
}
