import vectors { vec2 }

test "a name doesn't fit across another, or over the frame" {
  lake = Label { ..Label.made_up(:lake, "Lake Merwen"), middle: vec2(400.0, 300.0) }
  (empty, beside) = (Room { marks: [], placed: [] }, Room { marks: [], placed: [lake] })
  expect not beside.fits(Label { ..lake, middle: vec2(430.0, 330.0), along: vec2(0.0, 1.0) })
  expect not empty.fits(Label { ..lake, middle: vec2(40.0, 300.0) })
  expect beside.fits(Label { ..lake, middle: vec2(400.0, 320.0) })
}

test "a name may go where a short title doesn't reach" {
  lake = Label { ..Label.made_up(:lake, "Lake Merwen"), middle: vec2(400.0, 570.0) }
  expect Room { marks: [], placed: [], title_width: 200.0 }.fits(lake)
  expect not Room { marks: [], placed: [], title_width: 380.0 }.fits(lake)
}
