// What the panel's list says of each of the mapmaker's names.
import ../sheet
import ../water/terrain { Cell }
import ./atlas { Atlas }
import ./gazetteer { Entry, Gazetteer }
import ./names { with_article }
import ./places { altitude }
import ./things { Thing }

pub fn describe(atlas: Atlas, gazetteer: Gazetteer, entry: Entry) -> Text {
  kind = entry.name.kind
  match entry.standing {
    :on(thing) => "{kind.label}, {figures(atlas, gazetteer, thing)}"
    :at_its_pin if kind == :town => "Town, {height(atlas, sheet.cell_at(entry.name.pin.point()))}"
    :at_its_pin => kind.label
    :behind_older(thing) => {
      older = gazetteer.name_of(thing) else panic("an older name shows there")
      "Waiting, because that {kind.name} is {if kind == :river { with_article(older) } else { older }}"
    }
    :nothing_near => "Waiting, because there’s no {kind.name} within 5 km"
    :under_water => "Waiting, because the town is under water"
  }
}

fn height(atlas: Atlas, cell: Cell) -> Text { "{altitude(atlas.water, cell).with_commas()} m" }

fn figures(atlas: Atlas, gazetteer: Gazetteer, thing: Thing) -> Text {
  match thing.kind {
    :river => {
      length = sheet.kilometers(atlas.course(thing).size)
      drained = Int(atlas.water.counts[thing.cell])
      next = atlas.water.downstream(thing.cell)
      joined = if atlas.water.is_sea(next) {
        none
      } else {
        gazetteer.name_of(atlas.things.river_through(next))
      }

      ending = if joined is some(name) { ", joins {with_article(name)}" } else { "" }
      "{length.with_commas()} km, drains {drained.with_commas()} km²{ending}"
    }
    :lake => "{atlas.things.lakes[thing.cell].cells.size.with_commas()} km², at {height(atlas, thing.cell)}"
    else => height(atlas, thing.cell)
  }
}
