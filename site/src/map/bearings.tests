import random
import vectors { vec2 }
import ../rulers { cell, kilometers_off }
import ../sheet { Point }
import ./atlas { Atlas }
import ./terrains { basin }

const outlet: Cell = cell(600.0, 322.0)

// A drop's line, as far as the outlet.
fn line_across(atlas: Atlas, start: Cell) -> List<Point> {
  atlas.line(atlas.water.trip(start))[..=atlas.water.spill(start).current.size]
}

fn is_ruled(line: [Point], kilometers: F64) -> Bool {
  line.all(point => kilometers_off(point, line[0], line[line.size - 1]) < kilometers)
}

// A dog's leg would be tens of kilometers off.
test "on a wide lake, the line is ruled at any angle, and the water keeps to the cells along it" {
  atlas = basin(outlet, point => 10.0 < point.x < 599.0 and 10.0 < point.y < 630.0)
  water = atlas.water
  starts = water.routes.order.filter(at => water.is_lake(at) and at % 23 == 0)
  expect starts.size > 1000
  for start in starts {
    current = water.spill(start).current
    expect current.all(at => kilometers_off(center(at), center(start), center(outlet)) < 3.0)
    line = line_across(atlas, start)

    // The east shore is jagged, so it hides the outlet by up to a cell from water that lies along
    // it.
    offset = center(outlet) - center(start)
    expect is_ruled(line, if offset.y.abs() < 3.0 * offset.x { 0.001 } else { 1.1 })
    expect line[0] == center(start)
    expect line.last() == atlas.bends.at(outlet)
  }
}

test "behind a spit, the line is ruled to its tip, and from there to the outlet" {
  atlas = basin(outlet, point => {
    is_on_spit = 447.0 < point.x < 453.0 and point.y < 430.0
    300.0 < point.x < 599.0 and 150.0 < point.y < 500.0 and not is_on_spit
  })

  for (x, y) in [(310.0, 160.0), (430.0, 200.0), (330.0, 400.0)] {
    (line, tip) = (line_across(atlas, cell(x, y)), vec2(450.0, 432.0))
    expect line.all(
      point => min(kilometers_off(point, line[0], tip), kilometers_off(point, tip, center(outlet)))
        < 1.5
    )
  }
}

test "among islands the line stays afloat, and is ruled wherever the outlet is in sight" {
  set_time_limit(120s)
  var dice = random.new(each(0..3))
  islands = List.filled_by(
    25,
    _ => (
      vec2(200.0 + 370.0 * dice.float(), 120.0 + 400.0 * dice.float()),
      2.0 + 25.0 * dice.float().pow(2.0),
    ),
  )

  atlas = basin(outlet, point => {
    is_ashore = islands.any(((middle, radius)) => distance(point, middle) <= radius)
    200.0 < point.x < 599.0 and 120.0 < point.y < 520.0 and not is_ashore
  })

  water = atlas.water
  var in_sight = 0, hidden = 0
  for start in water.routes.order.filter(at => water.is_lake(at) and at % 17 == 0) {
    line = line_across(atlas, start)

    // A line may graze a shore. The corner of a cell is 1.73 units from its middle.
    expect line[..line.size - 1].all(
      point => sheet.cells_within(point, 2.0).any(at => water.is_lake(at))
    )
    ruled = List.filled_by(500, at => sheet.cell_at(line[0].mix(center(outlet), F64(at) / 500.0)))
    if ruled.all(at => water.is_lake(at) or at == outlet) {
      expect is_ruled(line, 1.0)
      in_sight += 1
    } else {
      hidden += 1
    }
  }

  expect in_sight > 100 and hidden > 100
}
