import ../doodles { box, island, lake_district, scribbles }
import ../samples
import ../sketch { Sketch }

test "a river's name is beside that river, and is never upside down" {
  atlas = Atlas.of(samples.example())
  labels = place(atlas).filter(label => label.kind == :river)
  expect labels.size >= 3
  for label in labels {
    river = atlas.places.rivers.first_where(it => it.name == label.text) else panic("no such river")
    expect river.course.any(cell => sheet.distance(sheet.center(cell), label.middle) < 20.0)
    expect label.along.x >= 0.0
  }
}

test "a peak's name and height are beside that peak" {
  atlas = Atlas.of(samples.example())
  labels = place(atlas)
  for peak in atlas.places.peaks {
    expect labels.any(
      label => label.text == "{peak.name} {peak.meters.with_commas()} m"
        and sheet.distance(sheet.center(peak.cell), label.middle) < 20.0
    )
  }
}

test "a lake's name is on that lake or beside it" {
  atlas = Atlas.of(lake_district())
  labels = place(atlas)
  for named in atlas.places.lakes {
    label = labels.first_where(it => it.text == named.name) else panic("there's room for each")
    expect named.lake.cells.any(cell => sheet.distance(sheet.center(cell), label.middle) < 20.0)
  }
}

test "no name is written across another" {
  labels = place(Atlas.of(each(lake_district(), samples.example(), samples.surprise(1))))
  for at, label in labels { expect label.fits_among(labels[..at]) }
}

test "a name doesn't fit across another, or over the frame" {
  lake = Label { kind: :lake, text: "Lake Merwen", middle: vec2(400.0, 300.0) }
  expect not Label { ..lake, middle: vec2(430.0, 330.0), along: vec2(0.0, 1.0) }.fits_among([lake])
  expect not Label { ..lake, middle: vec2(40.0, 300.0) }.fits_among([])
  expect Label { ..lake, middle: vec2(400.0, 320.0) }.fits_among([lake])
}

test "a river's name isn't written under the title" {
  labels = place(Atlas.of(samples.surprise(57).plus(box(:coast, 0, 0, 960, 640))))
  for label in labels {
    expect sheet.distance(label.middle, vec2(105.0, 575.0)) > 20.0
  }
}

test "a moat's name isn't written on the island inside it" {
  atlas = Atlas.of(island([box(:water, 300, 170, 660, 470), box(:coast, 350, 220, 610, 420)]))
  moat = atlas.places.lakes[0]
  label = place(atlas).first_where(it => it.text == moat.name) else panic("there's room for it")
  expect moat.lake.cells.any(cell => sheet.distance(sheet.center(cell), label.middle) < 20.0)
}

test "on any map, a name is clear of the ornaments, and a lake's is by its water" {
  set_time_limit(120s)
  wild = scribbles(each(0..16))
  atlas = Atlas.of(Sketch { ..wild, strokes: [box(:coast, 0, 0, 960, 640)] + wild.strokes })
  labels = place(atlas)
  expect labels.size >= 3
  for label in labels {
    // These are where the compass, the longest title and the scale are painted.
    for point in label.spine() {
      expect sheet.distance(point, vec2(894.0, 80.0)) > 40.0
      expect not (30.0 < point.x < 458.0 and 556.0 < point.y < 590.0)
      expect not (30.0 < point.x < 196.0 and 588.0 < point.y < 613.0)
    }

    named = atlas.places.lakes.first_where(it => it.name == label.text) else continue
    expect named.lake.cells.any(cell => sheet.distance(sheet.center(cell), label.middle) < 20.0)
  }
}

test "a name may go where a short title doesn't reach" {
  lake = Label { kind: :lake, text: "Lake Merwen", middle: vec2(400.0, 570.0) }
  expect lake.fits_among([], title_width: 200.0) and not lake.fits_among([], title_width: 380.0)
}
