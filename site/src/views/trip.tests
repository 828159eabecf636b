import test_tabs { BrowserTab, css, wait }
import vectors { vec2 }
import ../doodles { box, island }
import ../map/atlas { Atlas }
import ../map/gazetteer { Gazetteer }
import ../map/labels
import ../mapmaker { color_at, draw, open_with, saved }
import ../rulers { cell, journey_on }
import ../samples
import ../sheet

with test_tabs

fn story(tab: BrowserTab) -> List<Text> { tab.texts(css("#story p")) }

test "a drop runs through the lake to the sea, and leaves the sketch alone" {
  sketch = island([box(:ridge, 240, 240, 400, 400)])
  journey = journey_on(Atlas.of(sketch), cell(381.0, 322.0)) else panic("it lands on the ring")
  tab = open_with(sketch)
  tab.set_frame_rate(4)
  tab.click("Rain")
  draw(tab, [(600.0, 200.0), (381.0, 322.0)])
  expect story(tab) == journey.story() and story(tab)[1].starts_with("It crosses Lake ")

  (late, end) = (journey.point_at(0.75), journey.point_at(1.0))
  expect color_at(tab, late.x, late.y, canvas: "#overlay").g == 255
  wait(6s)
  expect color_at(tab, late.x, late.y, canvas: "#overlay").g == 0x32
  expect color_at(tab, end.x, end.y, canvas: "#overlay").b == 0xe0
  profile = tab.attribute(css(".trip polyline"), "points") else ""
  expect profile.starts_with("0.0,0.0 ") and profile.ends_with(" 290.0,48.0")
  lake_surface = 48.0 - 48.0 * F64(journey.crossings()[0].meters) / F64(journey.altitudes[0])
  expect profile.words().list().count(point => point.ends_with(",{lake_surface.to_fixed(1)}")) > 20
  expect saved(tab) == sketch

  tab.click("Remove the raindrop")
  expect color_at(tab, end.x, end.y, canvas: "#overlay").a == 0
}

test "the land that drains through the drop's spot is shaded, and no other" {
  set_time_limit(120s)
  atlas = Atlas.of(samples.example())
  (water, spot) = (atlas.water, atlas.auto_named.rivers[0].course[12])
  tab = open_with(samples.example())
  tab.set_reduced_motion(true)
  tab.click("Rain")
  draw(tab, [(sheet.center(spot).x, sheet.center(spot).y)])

  var shaded = 0
  for x in 200..860 by 30 {
    for y in 110..540 by 30 {
      here = cell(F64(x), F64(y))
      point = sheet.center(here)

      // The drop's trail and the outline itself are drawn in other inks.
      if water.trip(spot).any(other => sheet.distance(sheet.center(other), point) < 16.0) {
        continue
      }

      is_upstream = water.trip(here).has(spot)
      if water.terrain.neighbors(here).any(other => water.trip(other).has(spot) != is_upstream) {
        continue
      }

      expect color_at(tab, point.x, point.y, canvas: "#overlay").a
        == if is_upstream { 0x22 } else { 0 }
      shaded += Int(is_upstream)
    }
  }

  expect shaded >= 10
}

test "a drop in the sea gets a journey when land is drawn under it" {
  tab = open_with(island([]))
  tab.click("Rain")
  draw(tab, [(100.0, 320.0)])
  expect story(tab) == ["It fell in the sea, so it’s already home."]
  tab.click("Coast")
  draw(tab, [(50.0, 250.0), (160.0, 250.0), (160.0, 400.0), (50.0, 400.0)])
  expect story(tab)[0].starts_with("It lands at ")
}

test "the drop's line passes under a name" {
  set_time_limit(120s)
  atlas = Atlas.of(samples.example())
  label = labels.place(atlas, Gazetteer.of(atlas, [])).first_where(it => it.text == "Lake Wenara")
    else panic("no label")
  journey =
    journey_on(atlas, sheet.cell_at(label.middle + vec2(13.0, -8.0))) else panic("it's no sea")
  tab = open_with(samples.example())
  tab.set_reduced_motion(true)
  tab.click("Rain")
  draw(tab, [(label.middle.x + 13.0, label.middle.y - 8.0)])

  // The line is red, and the letters are dark blue.
  line = List.filled_by(60, at => journey.point_at(F64(20 + at) / F64(10 * journey.steps())))
  expect line.any(point => color_at(tab, point.x, point.y, canvas: "#overlay").r < 0x50)
  tab.click("None")
  expect line.all(point => color_at(tab, point.x, point.y, canvas: "#overlay").r == 0xc8)
}

test "the page rules a drop's line across Lake Wenara, and tells and draws the shorter way" {
  set_time_limit(120s)
  tab = open_with(samples.example())
  tab.set_reduced_motion(true)
  tab.click("None")
  tab.click("Rain")
  draw(tab, [(678.0, 286.0)])
  expect story(tab)[1..] == [
    "It crosses Lake Wenara, which spills at 376 m.",
    "It follows the Selund.",
    "It reaches the sea after 101 km.",
  ]

  // The side view has the start, and then a point for each step of 1.07 km.
  expect (tab.attribute(css(".trip polyline"), "points") else "").words().list().size == 95
  for (x, y, entry, kilometers) in [
    (650.0, 226.0, vec2(649.5, 226.0), 125), (631.0, 195.0, vec2(628.5, 200.0), 138),
  ] {
    draw(tab, [(x, y)])
    expect story(tab).last() == "It reaches the sea after {kilometers} km."
    for tenths in 1..10 {
      point = entry.mix(vec2(662.0, 309.0), F64(tenths) / 10.0)
      expect color_at(tab, point.x, point.y, canvas: "#overlay").g < 0x60
      expect color_at(tab, point.x, point.y, canvas: "#overlay").a == 255
    }
  }
}

test "Mine and None leave the made-up names in the table and the story" {
  set_time_limit(120s)
  tab = open_with(samples.example())
  tab.set_reduced_motion(true)
  tab.click("Rain")
  draw(tab, [(286.0, 127.0)])
  for choice in ["Mine", "None"] {
    tab.click(choice)
    expect tab.texts(css(".figures dd"))[..2] == ["34,439 km²", "1,515 km²"]
    expect tab.texts(css("tbody tr"))[..2] == ["Selund 178 11,831", "Isund 139 2,270"]
    expect story(tab)[1..] == ["It follows the Roswyn.", "It reaches the sea after 12 km."]
  }
}
