// Finds room on the map for each name. One that fits nowhere is left out.
import ./atlas { Atlas }
import ./gazetteer { Gazetteer }
import ./labels/choices { Choices }
import ./labels/label { Label }
import ./labels/marks { Mark }
import ./labels/open_water
import ./labels/room { Room }
import ./layout

// Each name takes the best of the places that those before it have left.
pub fn place(
  atlas: Atlas,
  gazetteer: Gazetteer,
  title_width: F64 = layout.widest_title,
) -> List<Label> {
  signs = marks.all(atlas, gazetteer)
  var placed = List<Label>()
  for choices in in_turn(atlas, gazetteer) {
    avoided = marks_to_avoid(signs, choices.age)
    rooms = avoided.map(these => Room { marks: these, placed, title_width })
    if best(atlas, choices, rooms) is some(label) { placed.push(label) }
  }

  placed
}

// The mapmaker's names go first, oldest first, and then the made-up ones.
fn in_turn(atlas: Atlas, gazetteer: Gazetteer) -> List<Choices> {
  var all = List<Choices>()
  for age, entry in gazetteer.entries {
    if Choices.for_mine(atlas, entry, age) is some(choices) { all.push(choices) }
  }

  for (thing, name) in gazetteer.still_made_up() {
    all.push(Choices.for_made_up(atlas, thing, name))
  }

  all
}

// The sets of marks that a name tries to keep off, strictest first. The mapmaker's keeps off every
// mark if it can, but doesn't give up its only room to a newer or a made-up one. A made-up name
// keeps off all of the mapmaker's.
fn marks_to_avoid(signs: [Mark], age: Size?) -> List<List<Mark>> {
  match age {
    some(own) => [signs.list(), signs.filter(mark => mark.age is some(theirs) and theirs <= own)]
    none => [signs.filter(mark => mark.age is not none)]
  }
}

// Being on a large lake's water counts for more than keeping to the strictest room.
fn best(atlas: Atlas, choices: Choices, rooms: [Room]) -> Label? {
  if choices.large_lake is some(lake) {
    for room in rooms {
      if open_water.place(atlas.nameable, lake, choices.usual, room) is some(label) { return label }
    }
  }

  for room in rooms {
    found = choices.usual.first_where(it => room.fits(it))
      else choices.further.first_where(it => room.fits(it))
    if found is some(label) { return label }
  }

  none
}
