import random
import vectors { vec2 }
import ../doodles { name, scribbles }
import ../samples
import ../sketch { Sketch }
import ./labels

fn offered(atlas: Atlas, names: [Name], x: u16, y: u16) -> List<Text> {
  at(atlas, Gazetteer.of(atlas, names), Dot { x, y })
    .map(offer => "{offer.kind.name} {offer.present}")
}

test "a spot offers what's there, with its present name" {
  atlas = Atlas.of(samples.example())
  expect offered(atlas, [], 592, 434) == ["river Selund", "town ", "region "]
  expect offered(atlas, [name(:river, "Harn", 592, 434)], 660, 343)[0] == "river Harn"
  expect offered(atlas, [], 620, 255) == ["lake Lake Wenara", "region "]
  expect offered(atlas, [], 478, 378) == ["lake Lake Seliel", "river ", "region "]
  expect offered(atlas, [], 130, 117) == ["peak ", "town ", "region "]
  expect offered(atlas, [], 400, 600) == ["region "]
}

test "on any map, a name goes to the very thing that was pressed, and can be taken off it again" {
  set_time_limit(120s)
  seed = each(0..3)
  var sketch = scribbles(seed), dice = random.new(seed), named = 0
  atlas = Atlas.of(sketch)
  for step in 0..300 {
    pressed = Dot { x: u16(dice.below(961)), y: u16(dice.below(641)) }
    offer = at(atlas, Gazetteer.of(atlas, sketch.names), pressed)[0]
    thing = atlas.nearest(offer.kind, pressed.point())?.thing else continue
    typed: Spelling? = if step % 4 == 0 { none } else { "Place {step}" }
    if offer.answered(typed) is some(naming) { sketch = sketch.after(:name(naming)) }
    gazetteer = Gazetteer.of(atlas, sketch.names)
    expect gazetteer.given_to(thing)?.text == typed
    expect gazetteer.entries.all(entry => entry.standing is :on(_))
    named += 1
  }

  expect named > 20
}

test "a town is pressed by its mark or its name, and a region by its name, but no other is" {
  atlas = Atlas.of(samples.example())
  gazetteer = Gazetteer.of(atlas, [
    name(:town, "Ford", 560, 410),
    name(:town, "Underford", 556, 412),
    name(:region, "The Great Western Sea", 400, 600),
    name(:region, "Ice", 894, 75),
    name(:town, "Drowned", 40, 300),
    name(:lake, "The Deep", 620, 255),
  ])
  placed = labels.place(atlas, gazetteer)
  for (x, y, found) in [
    (560.0, 409.0, "Ford"),
    (585.0, 410.0, "Ford"),
    (556.0, 412.0, "Underford"),
    (560.0, 398.0, ""),
    (490.0, 604.0, "The Great Western Sea"),
    (400.0, 612.0, ""),
    (894.0, 75.0, "Ice"),
    (40.0, 300.0, ""),
    (placed[3].middle.x, placed[3].middle.y, ""),
  ] {
    expect (movable_at(gazetteer, placed, vec2(x, y), 8.0)?.name.text else "") == found
  }
}

fn lettered(atlas: Atlas, sketch: Sketch) -> List<Label> {
  labels.place(atlas, Gazetteer.of(atlas, sketch.names))
}

fn dragged(atlas: Atlas, sketch: Sketch, from: Point, to: Point) -> Sketch {
  held = movable_at(Gazetteer.of(atlas, sketch.names), lettered(atlas, sketch), from, 8.0)
    else panic("its lettering is there")
  sketch.after(:name(:move(held.name, held.pin_after_drag(from, to))))
}

// The names slide in from each side of the sheet, and step aside from an older one on the same pin.
test "a region's name goes as far as the hand, from wherever it's lettered, or stays if the hand does" {
  set_time_limit(120s)
  atlas = Atlas.of(Sketch { strokes: [] })
  var dice = random.new(1), moved = 0
  for _ in 0..300 {
    (x, y) = (u16(80 * dice.below(13)), u16(80 * dice.below(9)))
    older = List.filled(dice.below(2), name(:region, "Old", x, y))
    sketch = Sketch {
      strokes: [],
      names: older + [name(:region, "Main".repeat(dice.between(1, 10)), x, y)],
    }

    label = lettered(atlas, sketch).first_where(it => it.age == older.size) else continue
    from = label.middle + vec2(label.width * (dice.float() - 0.5), 0.0)
    expect dragged(atlas, sketch, from, from) == sketch

    // There's room for any of them here, since the older name is on another line.
    goal = vec2(400.0 + 160.0 * dice.float(), 80.0 * F64(dice.between(1, 5)) + 40.0)
    after = lettered(atlas, dragged(atlas, sketch, from, from + goal - label.middle))
    expect after.any(it => it.age == label.age and sheet.distance(it.middle, goal) < 1.0)
    moved += 1
  }

  expect moved > 250
}
