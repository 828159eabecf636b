// Shares out the land among rivers. A river runs upstream by the greater branch at each fork, and
// downstream until it meets the sea or a greater branch. It's known by its last cell.
import ./branches { Branches }
import ./drainage { Drainage }
import ./terrain { Cell }

// `sources` has the greatest branch that flows into each cell, and `ends` has the last cell of the
// river that each is on. `scales` is what the branches were weighed with.
pub data Rivers { sources: List<Cell>, ends: List<Cell>, scales: ProofOnly<Branches> }

pub spec fn Rivers.are_true_of(self, water: Drainage) -> Bool {
  are_main_sources(water, @sources)
    and @scales.are_true_of(water)
    and (every branch in 0..water.size() { is_outweighed(water, @scales, @sources, branch) })
    and @ends.size == water.size()
    and every cell in 0..water.size() { is_settled(water, @sources, @ends, cell) }
}

spec fn flows_into(water: Drainage, from: Cell, to: Cell) -> Bool {
  from < water.size() and from != to and water.downstream(from) == to
}

// Of two branches that drain the same, the one that comes first on the sheet is the greater.
pub spec fn is_at_least(water: Drainage, branch: Cell, other: Cell) -> Bool {
  water.counts[branch] > water.counts[other]
    or (water.counts[branch] == water.counts[other] and branch <= other)
}

pub spec fn are_main_sources(water: Drainage, sources: [Cell]) -> Bool {
  sources.size == water.size()
    and (every cell in 0..water.size() {
      sources[cell] == cell or flows_into(water, sources[cell], cell)
    })
    and every branch in 0..water.size() { is_outdone(water, sources, branch) }
}

// Whether the cell below this one has a main source, which is at least as great if both are dry.
spec fn is_outdone(water: Drainage, sources: [Cell], branch: Cell) -> Bool {
  fork = water.downstream(branch)
  fork == branch
    or (sources[fork] != fork
      and (water.is_lake(branch)
        or water.is_lake(sources[fork])
        or is_at_least(water, sources[fork], branch)))
}

spec fn is_outweighed(water: Drainage, scales: Branches, sources: [Cell], branch: Cell) -> Bool {
  fork = water.downstream(branch)
  fork == branch
    or (sources[fork] != fork
      and scales.weight(water, sources[fork]) >= scales.weight(water, branch))
}

// Whether a river goes on past this cell.
fn runs_on(water: Drainage, sources: [Cell], cell: Cell) -> Bool {
  next = water.downstream(cell)
  not water.is_sea(next) and sources[next] == cell
}

spec fn is_settled(water: Drainage, sources: [Cell], ends: [Cell], cell: Cell) -> Bool {
  ends[cell] == if runs_on(water, sources, cell) { ends[water.downstream(cell)] } else { cell }
}

// For each cell, the greatest branch that flows into it. A spring has itself. Ink is bent by
// another rule, and `fullest_branches` in map/streams.stet says why.
fn main_sources(water: Drainage, scales: Branches) -> List<Cell> {
  proved require scales.are_true_of(water)
  claim are_main_sources(water, result)
  claim every branch in 0..water.size() { is_outweighed(water, scales, result, branch) }

  var sources = List.filled_by(water.size(), cell => Cell(cell))
  for cell in 0..water.size() {
    // Each fork has the greatest of the branches that have been seen so far.
    invariant every branch in 0..cell { is_outweighed(water, scales, sources, branch) }

    next = water.downstream(cell)
    if next == cell { continue }
    if sources[next] == next or scales.weight(water, cell) > scales.weight(water, sources[next]) {
      sources[next] = cell
    }
  }

  sources
}

pub fn Rivers.of(water: Drainage) -> Rivers {
  claim result.are_true_of(water)

  scales = Branches.of(water)
  sources = main_sources(water, scales)
  var ends = List.filled(water.size(), Cell(0))
  for cell in water.routes.order {
    ends[cell] = if runs_on(water, sources, cell) { ends[water.downstream(cell)] } else { cell }
  }

  Rivers { sources, ends, scales: proof_only(scales) }
}

spec fn is_course(end: Cell, sources: [Cell], course: [Cell]) -> Bool {
  course.size >= 1 and course[0] == end and every step, cell in course {
    cell < sources.size
      and sources[cell] == (course.get(step + 1) else cell)
      and if step > 0 { cell != course[step - 1] }
  }
}

// The cells of a river, from its last one up to its spring.
pub fn course_above(water: Drainage, sources: [Cell], end: Cell) -> List<Cell> {
  proved require are_main_sources(water, sources)
  require end < water.size()
  claim never panics
  claim terminates
  claim is_course(end, sources, result)

  var course: List<Cell> = [end], here = end
  while sources[here] != here {
    invariant here < water.size()
      and course.size >= 1
      and course[0] == end
      and course[course.size - 1] == here
    invariant every step in 1..course.size {
      course[step - 1] < water.size()
        and sources[course[step - 1]] == course[step]
        and course[step] != course[step - 1]
    }

    // The list stays small, so a claim that calls this knows that it returns.
    invariant course.size <= water.routes.ranks[here] + 1
    decreases water.routes.order.size - water.routes.ranks[here]

    here = sources[here]
    course.push(here)
  }

  course
}

// Each land cell is on the course of just one river, which ends in the sea or in one that drains
// more.
pub proof fn land_is_on_one_river(water: Drainage, rivers: Rivers, cell: Cell, other_end: Cell) {
  require rivers.are_true_of(water) and cell < water.size() and not water.is_sea(cell)
  require other_end < water.size() and not water.is_sea(other_end)
  require rivers.ends[other_end] == other_end

  spec end = rivers.ends[cell]
  claim end < water.size() and not water.is_sea(end) and rivers.ends[end] == end
  claim course_above(water, rivers.sources, other_end).has(cell) == (other_end == end)
  claim water.is_sea(water.downstream(end))
    or water.counts[rivers.ends[water.downstream(end)]] > water.counts[end]

  has_an_end(water, rivers, cell)
  has_an_end(water, rivers, water.downstream(end))
  water_gathers(water, end)
  spec course = course_above(water, rivers.sources, other_end)
  prove every step in 0..course.size {
    course[step] < water.size()
      and not water.is_sea(course[step])
      and rivers.ends[course[step]] == other_end
  }

  if other_end == end { is_on_its_course(water, rivers, cell, course) }
}

proof fn has_an_end(water: Drainage, rivers: Rivers, cell: Cell) {
  require rivers.are_true_of(water) and cell < water.size()

  spec end = rivers.ends[cell]
  claim end < water.size() and water.is_sea(end) == water.is_sea(cell) and rivers.ends[end] == end
  claim water.counts[end] >= water.counts[cell]

  decreases water.routes.ranks[cell]

  if runs_on(water, rivers.sources, cell) {
    water_gathers(water, cell)
    has_an_end(water, rivers, water.downstream(cell))
  }
}

proof fn is_on_its_course(water: Drainage, rivers: Rivers, cell: Cell, course: [Cell]) {
  require rivers.are_true_of(water) and cell < water.size()
  require is_course(rivers.ends[cell], rivers.sources, course)
  claim course.has(cell)
  decreases water.routes.ranks[cell]

  if runs_on(water, rivers.sources, cell) {
    is_on_its_course(water, rivers, water.downstream(cell), course)
  }
}

proof fn water_gathers(water: Drainage, cell: Cell) {
  require cell < water.size() and not water.is_sea(cell)
  claim water.counts[water.downstream(cell)] > water.counts[cell]
}
