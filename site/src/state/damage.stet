// The saves that couldn't be read. Each is kept for every tab to report, until it's dismissed.
import json { Json }
import storage

// What the page showed instead.
pub type StandIn = example | older_map(title: Text)
pub StandIn is Json

pub data Damage { text: Text, stand_in: StandIn, is_dismissed: Bool = false }
pub Damage is Json

live saved = storage.slot("damage", List<Damage>(), area: :unsent)

pub live is_kept = not @saved.has_failed
pub live to_report = @saved.value.filter(damage => not damage.is_dismissed)
pub live is_any_dismissed = @saved.value.any(damage => damage.is_dismissed)

pub fn note(damage: Damage) {
  @saved.change(it => if it.all(other => other.text != damage.text) { it.push(damage) })
}

pub fn dismiss(text: Str) {
  @saved.change(it => {
    for edit damage in it {
      if damage.text == text { damage.is_dismissed = true }
    }
  })
}

pub fn forget_dismissed() {
  @saved.change(it => it.retain(damage => not damage.is_dismissed))
}
