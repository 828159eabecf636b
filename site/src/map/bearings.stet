// On a honeycomb, many ways across a lake take the same number of steps. This picks the straight
// one.
import ../land/field
import ../sheet { center, distance }
import ../water/currents { Currents }
import ../water/drainage { Drainage }
import ../water/terrain { Cell }

// `aims` has what each cell of a lake makes straight for: the outlet if that's in sight, and
// otherwise the next headland. `wishes` has the neighbor that it should flow to, which has the same
// aim or is it.
pub data Bearings { aims: List<Cell>, wishes: List<Cell> }

pub fn Bearings.of(water: Drainage, currents: Currents) -> Bearings {
  var wishes = copy currents.routes.downstream
  var aims = List.filled_by(water.size(), cell => Cell(cell))

  // How far each cell is from its outlet, by way of its aim.
  var lengths = field.flat(0.0)
  for cell in currents.routes.order {
    if not water.is_lake(cell) { continue }
    var choices = water.terrain.neighbors(cell).filter(next => currents.can_step(water, cell, next))

    // A cell sees what the cells on both sides of its way see, which saves most of the looking.
    aim = if choices is [one, other] and aims[one] == aims[other] {
      aims[one]
    } else {
      in_sight = choices.map(next => {
        steps = currents.steps[cell] - currents.steps[aims[next]]
        if is_open_water(water, cell, aims[next], steps) { aims[next] } else { next }
      })

      in_sight.min_by(it => lengths[it] + distance(center(cell), center(it)))
        else panic("a lake's cell has a way out")
    }

    aims[cell] = aim
    lengths[cell] = lengths[aim] + distance(center(cell), center(aim))
    choices.retain(next => next == aim or aims[next] == aim)
    wishes[cell] = step_toward(cell, aim, choices, currents.steps[cell])
  }

  Bearings { aims, wishes }
}

// Always taking the step that's nearest to the bearing would make a dog's leg. So the steps on
// either side of it are each taken their share of the time.
fn step_toward(cell: Cell, aim: Cell, ways: [Cell], steps_left: u32) -> Cell {
  (here, one, other) = (center(cell), ways[0], ways[ways.size - 1])
  bearing = center(aim) - here
  (to_one, to_other) = (bearing.cross(center(one) - here), bearing.cross(center(other) - here))
  nudge = min(to_one, to_other) + turn(steps_left) * (to_one - to_other).abs()
  if (nudge > 0.0) == (to_one < to_other) { one } else { other }
}

// From 0 to 1. Multiples of the golden ratio are spread evenly over any run of steps.
fn turn(steps_left: u32) -> F64 {
  turns = F64(steps_left) * 0.618033988749895
  turns - turns.floor()
}

// Whether a straight line of this many steps is on a lake all the way between the two cells.
fn is_open_water(water: Drainage, from: Cell, to: Cell, steps: Int) -> Bool {
  (start, end) = (center(from), center(to))
  for step in 1..steps {
    if not water.is_lake(sheet.cell_at(start.mix(end, F64(step) / F64(steps)))) { return false }
  }

  true
}
