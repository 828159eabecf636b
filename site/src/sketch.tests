import ./doodles { name }

const ford = name(:town, "Ford", 560, 410)
const harn = name(:river, "Harn", 592, 434)

fn reads(kind: Str, text: Str, x: Int, y: Int) -> Bool {
  file =
    json.fill(`{"strokes":[],"names":[{"kind":?,"text":?,"pin":{"x":?,"y":?}}]}`, kind, text, x, y)
  json.try_decode<Sketch>(file) is not none
}

test "a name has 1 to 40 characters, however many bytes those are" {
  letter = each("a", "Þ", "𐌰")
  expect reads("town", letter, 0, 0) and reads("region", letter.repeat(40), 960, 640)
  expect not reads("town", letter.repeat(41), 0, 0)
}

test "a file with a blank name, a strange one or a pin off the sheet isn't a sketch" {
  for text in ["", "  ", "\u{a0}", "a\nb"] { expect not reads("town", text, 5, 5) }
  for (x, y) in [(961, 5), (5, 641), (-1, 5)] { expect not reads("town", "Ford", x, y) }
  expect not reads("castle", "Ford", 5, 5)
}

expect spelling_of(" Sea of  Þórr ") == "Sea of  Þórr"
expect spelling_of("Cold\tBeck") == "Cold Beck"
expect spelling_of(" \u{a0}\t") is none

test "renaming keeps a name's pin and age, and moving keeps its age" {
  expect names_after([ford, harn], :rename(ford, "Fell")) == [name(:town, "Fell", 560, 410), harn]
  expect names_after([ford, harn], :move(ford, Dot { x: 1, y: 2 }))
    == [name(:town, "Ford", 1, 2), harn]
  expect names_after([ford, harn], :remove(ford)) == [harn]
  expect names_after([ford], :add(harn)) == [ford, harn]
}

test "of two towns on one spot, just the one that's meant is changed" {
  fell = Name { ..ford, text: "Fell" }
  expect names_after([ford, fell], :rename(fell, "Fall")) == [ford, Name { ..ford, text: "Fall" }]
}

test "an edit of a name that another tab has changed loses nothing that was typed" {
  (theirs, mine) = (Name { ..ford, text: "Fjord" }, Name { ..ford, text: "Fell" })
  expect names_after([theirs, harn], :rename(ford, "Fell")) == [mine, harn]
  expect names_after([harn], :rename(ford, "Fell")) == [harn, mine]
  expect names_after([theirs], :move(ford, Dot { x: 1, y: 2 })) == [name(:town, "Fjord", 1, 2)]
  expect names_after([harn], :move(ford, Dot { x: 1, y: 2 })) == [harn]
  expect names_after([theirs], :remove(ford)) == [theirs]
}
