// Finds the saves that can't be read. Each is kept for every tab to report, until it's dismissed.
import json { Json }
import storage
import ./store
import ./studio

// What the page showed instead.
pub type StandIn = example | older_map(title: Text)
pub StandIn is Json

pub data Damage { text: Text, stand_in: StandIn, is_dismissed: Bool = false }
pub Damage is Json

live saved = storage.slot("damage", List<Damage>(), area: :unsent)

pub live is_kept = not @saved.has_failed
pub live to_report = @saved.value.filter(damage => not damage.is_dismissed)

task look_at_first_save { look_for_any() }

pub fn look_for_any() {
  text = store.unreadable_text() else return
  stand_in: StandIn = if store.is_standing_in { :example } else { :older_map(studio.title) }
  @saved.change(it => if it.all(other => other.text != text) { it.push(Damage { text, stand_in }) })
}

pub fn dismiss(text: Str) {
  @saved.change(it => {
    for edit damage in it {
      if damage.text == text { damage.is_dismissed = true }
    }
  })
}

// Until the damage has been saved over, each visit finds it, and has to know that it was dismissed.
task forget_dismissed {
  run while @saved.value.any(damage => damage.is_dismissed) and not store.is_unreadable

  @saved.change(it => it.retain(damage => not damage.is_dismissed))
}
