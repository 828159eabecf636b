// What the panel's list says of each of the mapmaker's names.
import ../sheet
import ../water/terrain { Cell }
import ./atlas { Atlas }
import ./gazetteer { Entry, Gazetteer }
import ./heights { altitude }
import ./nameable { Thing }
import ./names { with_article }

pub fn describe(atlas: Atlas, gazetteer: Gazetteer, entry: Entry) -> Text {
  kind = entry.name.kind
  match entry.standing {
    :on(thing) => "{kind.label}, {figures(atlas, gazetteer, thing)}"
    :at_its_pin if kind == :town => "Town, {height(atlas, sheet.cell_at(entry.name.pin.point()))}"
    :at_its_pin => kind.label
    :behind_older(thing) => {
      older = gazetteer.name_of(thing) else panic("an older name shows there")
      "Waiting, because that {kind.name} is {if kind == :river { with_article(older) } else { older }}"
    }
    :nothing_near => "Waiting, because there’s no {kind.name} within 5 km"
    :under_water => "Waiting, because the town is under water"
  }
}

fn height(atlas: Atlas, cell: Cell) -> Text { "{altitude(atlas.water, cell).with_commas()} m" }

fn figures(atlas: Atlas, gazetteer: Gazetteer, thing: Thing) -> Text {
  match thing.kind {
    :river => river_figures(atlas, gazetteer, thing)
    :lake => "{atlas.nameable.lakes[thing.cell].cells.size.with_commas()} km², at {height(atlas, thing.cell)}"
    else => height(atlas, thing.cell)
  }
}

fn river_figures(atlas: Atlas, gazetteer: Gazetteer, river: Thing) -> Text {
  course = atlas.course(river)
  next = atlas.water.downstream(river.cell)

  // What a river gathers on the lake that it ends in is the lake's, and not its own.
  if (atlas.nameable.lake_over(river.cell) else atlas.nameable.lake_over(next)) is some(lake) {
    shore = course.find_where(cell => not atlas.water.is_lake(cell))
      else panic("a river is named where it's dry")
    return "{measures(atlas, course[shore..])}, flows into {gazetteer.name_of(lake) else "a lake"}"
  }

  joined = if atlas.water.is_sea(next) {
    none
  } else {
    gazetteer.name_of(atlas.nameable.river_through(next))
  }

  ending = if joined is some(name) { ", joins {with_article(name)}" } else { "" }
  measures(atlas, course) + ending
}

// The course runs upstream.
fn measures(atlas: Atlas, course: [Cell]) -> Text {
  drained = Int(atlas.water.counts[course[0]])
  "{sheet.kilometers(course.size).with_commas()} km, drains {drained.with_commas()} km²"
}
