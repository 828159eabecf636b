// On a honeycomb, many ways across a lake take the same number of steps. This picks the straight
// one.
import ../land/field
import ../sheet { center, distance }
import ../water/currents { Currents }
import ../water/drainage { Drainage }
import ../water/terrain { Cell }

// For each cell, the neighbor that its water should flow to. A lake's cell aims at the outlet if it
// can see it, and otherwise at the next headland. `lengths` has how far it is that way.
pub fn steer(water: Drainage, currents: Currents) -> List<Cell> {
  var wishes = copy currents.routes.downstream
  var aims = List.filled_by(water.size(), cell => Cell(cell)), lengths = field.flat(0.0)
  for cell in currents.routes.order {
    if not water.is_lake(cell) { continue }
    choices = water.terrain.neighbors(cell).filter(next => currents.can_step(water, cell, next))

    // A cell sees what the cells on both sides of its way see, which saves most of the looking.
    is_between = choices is [one, other] and aims[one] == aims[other]
    aim = choices
        .map(next => {
          steps = currents.steps[cell] - currents.steps[aims[next]]
          if is_between or is_open_water(water, cell, aims[next], steps) {
            aims[next]
          } else {
            next
          }
        })
        .min_by(it => lengths[it] + distance(center(cell), center(it)))
      else panic("a lake's cell has a way out")
    aims[cell] = aim
    lengths[cell] = lengths[aim] + distance(center(cell), center(aim))
    ways = choices.filter(next => next == aim or aims[next] == aim)
    wishes[cell] = step_toward(cell, aim, ways, currents.steps[cell])
  }

  wishes
}

// Always taking the step that's nearest to the bearing would make a dog's leg. So the steps on
// either side of it are each taken their share of the time.
fn step_toward(cell: Cell, aim: Cell, ways: [Cell], steps_left: u32) -> Cell {
  bearing = center(aim) - center(cell)
  sides = ways.map(next => (bearing.cross(center(next) - center(cell)), next)).sorted()
  ((to_left, left), (to_right, right)) = (sides[0], sides[sides.size - 1])
  if to_left + turn(steps_left) * (to_right - to_left) > 0.0 { left } else { right }
}

// From 0 to 1. Multiples of the golden ratio are spread evenly over any run of steps.
fn turn(steps_left: u32) -> F64 {
  turns = F64(steps_left) * 0.618033988749895
  turns - turns.floor()
}

// Whether a straight line of this many steps is on a lake all the way between the two cells.
pub fn is_open_water(water: Drainage, from: Cell, to: Cell, steps: Int) -> Bool {
  (start, end) = (center(from), center(to))

  // Each step of a straight way gains at least a row's height.
  if distance(start, end) < 0.999 * F64(steps) * sheet.row_height { return false }
  for step in 1..steps {
    if not water.is_lake(sheet.cell_at(start.mix(end, F64(step) / F64(steps)))) { return false }
  }

  true
}
