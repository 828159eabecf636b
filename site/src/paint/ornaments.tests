import test_tabs
import ../mapmaker { color_at, open_with }
import ../sketch { Sketch }

with test_tabs

// Fifty kilometers are 139.6 units, and the bar begins at 38.
test "the scale bar is as long as it says" {
  tab = open_with(Sketch { strokes: [] })
  expect color_at(tab, 176.0, 594.0).r == 0x3d and color_at(tab, 180.0, 594.0).r > 120
}
