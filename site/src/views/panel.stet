// The figures and settings beside the map.
import fields
import extra/data_table
import ../map/atlas { Atlas }
import ../map/auto_named { River }
import ../map/gazetteer { Gazetteer }
import ../map/tints
import ../paint/look { Look, Names, Tint }
import ../sheet
import ../state/easel
import ../state/studio
import ../state/survey
import ./name_list { NameList }
import ./trip { Trip }

pub view Panel() {
  <aside>
    <Settings/>
    <Trip/>
    <NameList/>
    if survey.map is some(map) {
      <section>
        <Figures atlas={map.atlas}/>
        <Rivers rivers={map.atlas.auto_named.rivers} gazetteer={map.gazetteer}/>
      </section>
    }
  </aside>
}

view Settings() {
  <section class="settings">
    <label for="title">"Title"</label>
    <input
      id="title"
      maxlength="40"
      autocomplete="off"
      placeholder={studio.title}
      value={studio.sketch.title}
      on.input={studio.apply(:retitle(value))}
    />
    <span id="tint">"Tint by"</span>
    <div class="segmented" role="group" aria-labelledby="tint">
      for tint in Tint.all {
        <button
          aria-pressed={easel.look.tint == tint}
          on.click={easel.set_look(Look { ..easel.look, tint })}
        >
          {tint.label}
        </button>
      }
    </div>
    <label for="streams">"Streams"</label>
    <input
      id="streams"
      type="range"
      min="0"
      max="4"
      value={easel.look.detail}
      on.input={easel.set_look(Look { ..easel.look, detail: value })}
    />
    <span id="names">"Names"</span>
    <div class="segmented" role="group" aria-labelledby="names">
      for names in Names.all {
        <button
          aria-pressed={easel.look.names() == names}
          on.click={easel.set_look(easel.look.with_names(names))}
        >
          {names.label}
        </button>
      }
    </div>
  </section>
}

view Figures(atlas: Frozen<Atlas>) {
  <dl class="figures">
    <div><dt>"Land"</dt><dd id="land">"{atlas.land_area().with_commas()} km²"</dd></div>
    <div><dt>"Under lakes"</dt><dd id="lakes">"{atlas.lake_area().with_commas()} km²"</dd></div>
    <div><dt>"Highest"</dt><dd id="highest">"{atlas.highest().with_commas()} m"</dd></div>
  </dl>
}

data RiverRow { rank: Size, name: Text, length: Int, basin: Int }
RiverRow is fields.Fields

const columns = [
  data_table.column("name", "River"),
  data_table.column("length", "km"),
  data_table.column("basin", "Drains km²"),
]

view Rivers(rivers: List<River>, gazetteer: Gazetteer) {
  live rows = List.filled_by(rivers.size, rank => {
    river = rivers[rank]
    RiverRow {
      rank,
      name: gazetteer.name_of(river.thing()) else panic("each of these rivers has a name"),
      length: sheet.kilometers(river.course.size),
      basin: river.count,
    }
  })

  live table = data_table.table(@rows, row => "{row.rank}", columns, default_sort: "-basin")

  <data_table.Table
    table={@table}
    label="Greatest rivers"
    class="rivers"
    cards={false}
    empty="No river is large enough for a name yet."
  >
    view cell(row, field) {
      if field == "name" and easel.look.tint == :basin {
        color = tints.river_colors[row.rank]
        <span class="swatch" style.background-color="rgb({color.x} {color.y} {color.z})"></span>
      }
      match field {
        "name" => "{row.name}"
        "length" => "{row.length.with_commas()}"
        else => "{row.basin.with_commas()}"
      }
    }
  </data_table.Table>
}
