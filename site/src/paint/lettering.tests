import test_tabs { css }
import ../doodles { example_with, name }
import ../map/atlas { Atlas }
import ../mapmaker { color_at, open_with }
import ../samples

with test_tabs

test "the highest peak is marked until names are turned off" {
  top = sheet.center(Atlas.of(samples.example()).auto_named.peaks[0].cell)
  tab = open_with(samples.example())
  expect color_at(tab, top.x, top.y).r == 0x3d
  tab.click("None")
  expect color_at(tab, top.x, top.y).r > 150
}

test "Mine hides the made-up marks, None hides towns too, and the choice is remembered" {
  set_time_limit(120s)
  top = sheet.center(Atlas.of(samples.example()).auto_named.peaks[0].cell)
  tab = open_with(example_with([name(:town, "Ford", 560, 410)]))
  for (choice, has_peak, has_town) in [
    ("None", false, false), ("All", true, true), ("Mine", false, true),
  ] {
    tab.click(choice)
    expect (color_at(tab, top.x, top.y).r == 0x3d) == has_peak
    expect (color_at(tab, 560.0, 410.0).r == 0x3d) == has_town
  }

  tab.reload()
  expect tab.texts(css(".settings [aria-pressed=true]")) == ["Height", "Mine"]
}
