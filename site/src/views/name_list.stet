// The mapmaker's names, oldest first.
import icons { Icon }
import page { Window }
import ../map/listing
import ../map/offers { Offer }
import ../sketch { Name }
import ../state/letters
import ../state/naming
import ../state/studio
import ../state/survey

data Row { name: Name, facts: Text, lacks_room: Bool }

live rows: List<Row> = if survey.map is some(map) {
  lettered = Set.of(letters.placed.filter_map(label => label.age))
  List.filled_by(map.gazetteer.entries.size, age => {
    entry = map.gazetteer.entries[age]
    Row {
      name: entry.name,
      facts: listing.describe(map.atlas.value, map.gazetteer, entry),
      lacks_room: entry.standing is :on(_) | :at_its_pin and not lettered.has(age),
    }
  })
} else {
  []
}

pub view NameList() {
  <section class="my-names" tabindex="-1">
    <h2>"Your names"</h2>
    if studio.sketch.names.is_empty() { <p>"Pick Name and press the map, to add one."</p> }
    <ul>
      for age, row in @rows key age {
        <li>
          <div>
            <b>"{row.name.text}"</b>
            <small>{row.facts}</small>
            if row.lacks_room { <small class="no-room">"No room on the map"</small> }
          </div>
          <button
            class="ghost icon small"
            aria-label="Rename {row.name.text}"
            on.click={naming.open([Offer.of(row.name)])}
          >
            <Icon name={icons.pencil}/>
          </button>
          // The key takes this button away with its name, or a double-click would remove two.
          <button
            id="remove-{age}"
            key={@rows.size}
            class="ghost icon small"
            aria-label="Remove {row.name.text}"
            on.click={
              studio.apply(:name(:remove(row.name)))
              Window.focus("remove-{age}")
            }
          >
            <Icon name={icons.x}/>
          </button>
        </li>
      }
    </ul>
  </section>
}
