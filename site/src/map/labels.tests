import random
import vectors { vec2 }
import ../doodles { box, island, lake_district, many_names, name, scribbles, stroke, wide_island }
import ../samples
import ../sheet
import ../sketch { Dot, Name, Sketch }
import ./labels/label { letter_height }
import ./nameable { Thing }

fn place_on(atlas: Atlas, names: [Name] = []) -> List<Label> {
  place(atlas, Gazetteer.of(atlas, names))
}

fn fits_among(label: Label, placed: [Label]) -> Bool { Room { marks: [], placed }.fits(label) }

test "a river's name is beside that river, and is never upside down" {
  atlas = Atlas.of(samples.example())
  labels = place_on(atlas).filter(label => label.kind == :river)
  expect labels.size >= 3
  for label in labels {
    river =
      atlas.auto_named.rivers.first_where(it => it.name == label.text) else panic("no such river")
    expect river.course.any(cell => sheet.distance(sheet.center(cell), label.middle) < 20.0)
    expect label.along.x >= 0.0
  }
}

test "a peak's name and height are beside that peak" {
  atlas = Atlas.of(samples.example())
  labels = place_on(atlas)
  for peak in atlas.auto_named.peaks {
    expect labels.any(
      label => label.text == "{peak.name} {peak.meters.with_commas()} m"
        and sheet.distance(sheet.center(peak.cell), label.middle) < 20.0
    )
  }
}

test "a lake's name is on that lake or beside it" {
  atlas = Atlas.of(lake_district())
  labels = place_on(atlas)
  for named in atlas.auto_named.lakes {
    label = labels.first_where(it => it.text == named.name) else panic("there's room for each")
    expect named.lake.cells.any(cell => sheet.distance(sheet.center(cell), label.middle) < 20.0)
  }
}

test "no name is written across another" {
  labels = place_on(Atlas.of(each(lake_district(), samples.example(), samples.surprise(1))))
  for at, label in labels { expect fits_among(label, labels[..at]) }
}

test "a river's name isn't written under the title" {
  labels = place_on(Atlas.of(samples.surprise(57).plus(box(:coast, 0, 0, 960, 640))))
  for label in labels {
    expect sheet.distance(label.middle, vec2(105.0, 575.0)) > 20.0
  }
}

test "a moat's name isn't written on the island inside it" {
  atlas = Atlas.of(island([box(:water, 300, 170, 660, 470), box(:coast, 350, 220, 610, 420)]))
  moat = atlas.auto_named.lakes[0]
  label = place_on(atlas).first_where(it => it.text == moat.name) else panic("there's room for it")
  expect moat.lake.cells.any(cell => sheet.distance(sheet.center(cell), label.middle) < 20.0)
}

// Whether the lake is under every part of a level name, and this much beyond it.
fn is_afloat(atlas: Atlas, lake: Thing, label: Label, spare: F64 = 0.0) -> Bool {
  size = vec2(label.width, letter_height) + vec2(spare, spare) * 2.0
  (across, down) = (size.x.ceil().to_int_clamped(), size.y.ceil().to_int_clamped())
  for column in 0..=across {
    for row in 0..=down {
      share = vec2(F64(column) / F64(across) - 0.5, F64(row) / F64(down) - 0.5)
      if atlas.nameable.lake_over(sheet.cell_at(label.middle + size.times(share))) != lake {
        return false
      }
    }
  }

  label.along == vec2(1.0, 0.0)
}

fn ring_lake() -> Atlas {
  Atlas.of(wide_island([
    stroke(:water, [(280, 160), (680, 160), (680, 480), (280, 480)]),
    stroke(:coast, [(370, 240), (590, 240), (590, 400), (370, 400)]),
  ]))
}

fn lettered_at(atlas: Atlas, names: [Name], text: Str) -> Dot? {
  place_on(atlas, names).first_where(it => it.text == text).map(it => Dot.near(it.middle))
}

test "the names of lakes and of a town are centered where they always have been" {
  (example, ring) = (Atlas.of(samples.example()), ring_lake())
  expect lettered_at(example, [], "Lake Wenara") == Dot { x: 639, y: 244 }
  expect lettered_at(example, [], "Lake Seliel") == Dot { x: 456, y: 402 }
  expect lettered_at(example, [name(:town, "Ford", 560, 410)], "Ford") == Dot { x: 579, y: 410 }
  expect lettered_at(ring, [], "Lake Isdra") == Dot { x: 451, y: 422 }
  expect lettered_at(ring, [name(:lake, "Mirrormere", 480, 200)], "Mirrormere")
    == Dot { x: 453, y: 422 }
}

test "a ring-shaped lake's name is all on its water, whether it's mine or made up" {
  ring = ring_lake()
  expect ring.auto_named.lakes[0].lake.cells.size == 11_981
  for (atlas, count, text) in [
    (ring, 0, "Lake Isdra"),
    (ring, 1, "Mirrormere"),
    (Atlas.of(samples.example()), 0, "Lake Wenara"),
  ] {
    labels = place_on(atlas, List.filled(count, name(:lake, text, 480, 200)))
    label = labels.first_where(it => it.text == text) else panic("there's room for it")
    expect is_afloat(atlas, atlas.auto_named.lakes[0].thing(), label)
  }
}

// Lakes of every width, bent round islands and spits, among regions' names that take up some room.
fn winding_lakes(seed: Int) -> Sketch {
  var dice = random.new(seed), sketch = wide_island([])
  for at in 0..6 {
    (left, top) = (u16(150 + 230 * (at % 3)), u16(110 + 220 * (at / 3)))
    (right, bottom) = (left + u16(dice.between(50, 190)), top + u16(dice.between(60, 180)))
    (x, y) = (left + u16(dice.below(45)), top + u16(dice.below(45)))
    sketch.strokes.push(box(:water, left, top, right, bottom))
    sketch.strokes.push(
      box(:coast, x, y, right - u16(dice.below(45)), bottom - u16(dice.below(45)))
    )
    sketch.names.push(name(:region, "The March", x, top + u16(dice.below(30))))
    if dice.chance(0.5) {
      sketch.names.push(name(:lake, "Mere".repeat(dice.between(1, 6)), left + 8, top + 8))
    }
  }

  sketch
}

test "a lake of over 350 km² has its name on its water, if a search of the lake finds room" {
  set_time_limit(120s)
  var afloat = 0, ashore = 0

  // On the last four, a name's only room is a tight one between another name and the shore.
  for seed in [0, 1, 2, 3, 4, 5, 6, 7, 8, 9, 10, 11, 27, 38, 41, 175] {
    sketch = winding_lakes(seed)
    atlas = Atlas.of(sketch)
    gazetteer = Gazetteer.of(atlas, sketch.names)
    labels = place(atlas, gazetteer)
    for _, lake in atlas.nameable.lakes {
      thing = Thing.of_lake(lake)
      text = gazetteer.name_of(thing) else continue
      if lake.cells.size <= 350 { continue }
      age = gazetteer.entries.find_where(entry => entry.standing == :on(thing))
      (own, others) = (
        labels.filter(it => it.text == text and it.age == age),
        labels.filter(it => it.text != text or it.age != age),
      )
      if own is [label] and is_afloat(atlas, thing, label) {
        expect fits_among(label, others)
        afloat += 1
        continue
      }

      // The search samples the water, so it wants a little to spare.
      wanted = if age is some(mine) {
        Label.mine(:lake, text, mine)
      } else {
        Label.made_up(:lake, text)
      }

      for cell in lake.cells {
        for step in 0..9 {
          label = Label {
            ..wanted,
            middle: sheet.center(cell) + vec2(F64(step % 3), F64(step / 3)),
          }

          expect not (is_afloat(atlas, thing, label, spare: 0.5) and fits_among(label, others))
        }
      }

      ashore += 1
    }
  }

  expect afloat >= 20 and ashore >= 5
}

test "on any map, a name is clear of the ornaments, and a lake's is by its water" {
  set_time_limit(120s)
  wild = scribbles(each(0..16))
  atlas = Atlas.of(Sketch { ..wild, strokes: [box(:coast, 0, 0, 960, 640)] + wild.strokes })
  labels = place_on(atlas)
  expect labels.size >= 3
  for label in labels {
    // These are where the compass, the longest title and the scale are painted.
    for point in label.spine() {
      expect sheet.distance(point, vec2(894.0, 80.0)) > 40.0
      expect not (30.0 < point.x < 458.0 and 556.0 < point.y < 590.0)
      expect not (30.0 < point.x < 196.0 and 588.0 < point.y < 613.0)
    }

    named = atlas.auto_named.lakes.first_where(it => it.name == label.text) else continue
    expect named.lake.cells.any(cell => sheet.distance(sheet.center(cell), label.middle) < 20.0)
  }
}

test "each kind of my names is lettered by its thing, in place of the made-up one" {
  atlas = Atlas.of(samples.example())
  names = [
    name(:river, "Cold Beck", 286, 127),
    name(:river, "Rill", 814, 439),
    name(:lake, "The Deep", 620, 255),
    name(:peak, "Gull Rock", 130, 117),
    name(:town, "Ford", 560, 410),
    name(:region, "Sea of Þórr", 400, 600),
    name(:town, "Drowned", 20, 20),
  ]
  labels = place_on(atlas, names)
  expect labels[..6].map(label => label.text)
    == ["Cold Beck", "Rill", "The Deep", "Gull Rock 823 m", "Ford", "SEA OF ÞÓRR"]
  for age, label in labels[..6] {
    expect label.age == age and label.distance_to(names[age].pin.point()) < 40.0
  }

  expect labels[6..].all(label => label.age is none and label.text != "Lake Wenara")
  expect marks.all(atlas, Gazetteer.of(atlas, names)).filter_map(mark => mark.age) == [3, 4]
}

test "of names that want the same room, the oldest get it" {
  names = List.filled_by(7, at => name(:region, "The March {at}", 351, 176))
  labels = place_on(Atlas.of(samples.example()), names)
  expect labels.filter_map(label => label.age) == [0, 1, 2, 3, 4]
  expect labels[0].middle == vec2(351.0, 176.0)
  expect not labels.any(label => label.text.starts_with("Mount Perach"))
}

test "a long name in a corner slides onto the sheet, but none goes over the compass" {
  names = [name(:region, "W".repeat(40), 0, 0), name(:region, "Ice", 894, 75)]
  expect place_on(Atlas.of(Sketch { strokes: [] }), names).map(label => label.age) == [some(0)]
}

test "among 200 names, no letters overlap, or lie on an ornament or an older mark" {
  set_time_limit(120s)
  seed = each(0..3)
  atlas = Atlas.of(samples.surprise(u32(seed)).plus(box(:coast, 0, 0, 960, 640)))
  gazetteer = Gazetteer.of(atlas, many_names(atlas.water, seed))
  (labels, signs) = (place(atlas, gazetteer), marks.all(atlas, gazetteer))
  expect labels.count(label => label.age is not none) > 80
  for at, label in labels {
    older = signs.filter(mark => mark.age is some(age) and age <= (label.age else 200))
    for step in 0..=label.width.to_int_clamped() / 2 {
      for side in [-5.0, 0.0, 5.0] {
        point = label.middle
          + label.along * (2.0 * F64(step) - label.width / 2.0)
          + label.along.perpendicular() * side
        expect labels[..at].all(other => other.distance_to(point) > 0.0)
        expect layout.distance_to_ornament(point, layout.widest_title) > 0.0
        expect sheet.distance_to_edge(point) > 14.0
        expect older.all(mark => sheet.distance(mark.point, point) > 3.0)
      }
    }
  }
}

test "a peak that I've named gets no made-up name when it grows" {
  atlas = Atlas.of(samples.example().plus(stroke(:ridge, [(120, 122), (150, 108)])))
  for count, text in ["Mount Faliel 1,498 m", "Gull Rock 1,498 m"] {
    names = List.filled(count, name(:peak, "Gull Rock", 131, 117))
    near = place_on(atlas, names).filter(label => label.distance_to(vec2(130.0, 117.0)) < 40.0)
    expect near.map(label => label.text) == [text]
    expect marks.all(atlas, Gazetteer.of(atlas, names)).count(mark => mark.point.x < 200.0) == 1
  }
}
