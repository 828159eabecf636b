import ../doodles { box, island, stroke }
import ../rulers { cell }
import ../sketch { Pen }

fn is_land(sketch: Sketch, x: F64, y: F64) -> Bool { Coast.of(sketch).inland[cell(x, y)] > 0.0 }

test "a loop encloses about its own area of land" {
  drawn = 560.0 * 400.0 / (sheet.spacing * sheet.row_height)
  land = Coast.of(island([])).inland.count(steps => steps > 0.0)
  expect (F64(land) / drawn - 1.0).abs() < 0.02
}

test "a loop that's left open is closed, whichever way it goes" {
  corners: List<(u16, u16)> = [(200, 100), (700, 100), (700, 500)]
  sketch = Sketch { strokes: [stroke(:coast, each(corners, corners.reversed()))] }
  expect is_land(sketch, 600.0, 200.0) and not is_land(sketch, 300.0, 400.0)
}

test "a small loop makes an islet" {
  coast = Coast.of(Sketch { seed: u32(each(0..5)), strokes: [box(:coast, 400, 300, 416, 316)] })
  expect coast.inland.count(steps => steps > 0.0) > 10
}

test "going round twice leaves no hole" {
  once = box(:coast, 200, 120, 760, 520)
  expect is_land(Sketch { strokes: [Stroke { ..once, dots: once.dots + once.dots }] }, 480.0, 320.0)
}

test "water cuts a bay at the coast, and a later coast fills it" {
  bay = box(:water, 100, 250, 400, 350)
  expect not is_land(island([bay]), 350.0, 300.0)
  expect is_land(island([bay, box(:coast, 300, 200, 450, 400)]), 350.0, 300.0)
}

test "water that's cut off from the sea isn't sea" {
  coast = Coast.of(island([box(:water, 400, 250, 550, 350)]))
  expect coast.dryness[cell(480.0, 300.0)] < 0.0 and coast.inland[cell(480.0, 300.0)] > 0.0
}

test "the edge of the sheet stays sea, however much land is drawn" {
  coast = Coast.of(Sketch { seed: u32(each(0..3)), strokes: [box(:coast, 0, 0, 960, 640)] })
  for at, steps in coast.inland {
    expect steps == 0.0 or sheet.distance_to_edge(sheet.center(Cell(at))) > 2.0 * sheet.spacing
  }
}

// Each corner is on a side of the sheet or halfway across it, so most loops run along the edge.
type Halves = u16 where it <= 2
type Corners = List<(Halves, Halves)> where 1 <= it.size <= 6
type Loops = List<(Pen, Corners)> where it.size <= 3

test "no coast comes near the edge, where it would be cut off" (seed: u32, loops: Loops) {
  set_time_limit(120s)
  strokes = loops.map(((pen, corners)) => stroke(pen, corners.map(((x, y)) => (480 * x, 320 * y))))
  coast = Coast.of(Sketch { seed, strokes: [box(:coast, 0, 0, 960, 640)] + strokes })
  for at, steps in coast.inland {
    expect steps == 0.0 or sheet.distance_to_edge(sheet.center(Cell(at))) > 2.0 * sheet.spacing
  }
}
