import ../samples

test "a river's name is beside that river, and is never upside down" {
  atlas = Atlas.of(samples.example())
  labels = place(atlas).filter(label => label.kind == :river)
  expect labels.size >= 3
  for label in labels {
    river = atlas.places.rivers.first_where(it => it.name == label.text) else panic("no such river")
    expect river.course.any(cell => sheet.distance(sheet.center(cell), label.middle) < 20.0)
    expect label.along.x >= 0.0
  }
}

test "a name doesn't fit across another, or over the frame" {
  lake = Label { kind: :lake, text: "Lake Merwen", middle: vec2(400.0, 300.0) }
  expect not Label { ..lake, middle: vec2(430.0, 330.0), along: vec2(0.0, 1.0) }.fits_among([lake])
  expect not Label { ..lake, middle: vec2(40.0, 300.0) }.fits_among([])
  expect Label { ..lake, middle: vec2(400.0, 320.0) }.fits_among([lake])
}
