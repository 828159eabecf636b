// Keeps the work in the browser, where every tab shares it.
import json
import storage
import ../samples
import ../sketch { Sketch }
import ../work { Work }
import ./damage
import ./studio

const key = "sketch"

// Earlier versions of the page kept the sketch here, where a crash could lose the latest strokes.
live earlier = storage.slot(key, Work(samples.example()))

// A `change` that finds another tab's work runs the handler too.
live newest = storage.slot(key, @earlier.value, area: :unsent, on.outside_change: hear_other_tab())

// A slot doesn't tell of another tab's save that it can't read, and keeps the value that it had.
live other_tabs = storage.watch(key, on.outside_change: damage.look_for_any())

pub live work = @newest.value

// Whether the work is the example, for want of any save that could be read.
pub live is_standing_in = @newest.found is none and @earlier.found is none

// An earlier version's save only matters while there's no newer one.
pub live is_unreadable = @newest.is_unreadable or (@newest.found is none and @earlier.is_unreadable)

// The sketch as this tab last left it.
var last_written: Sketch? = none

// A tab that has only saved a file leaves the history good.
fn hear_other_tab() {
  if @work.sketch() != @last_written { studio.forget_history() }
}

// Reads the save afresh, and returns its text if that isn't a sketch.
pub fn unreadable_text() -> Text? {
  @newest.read_again()
  if not @is_unreadable { return none }
  Storage.get(if @newest.is_unreadable { :unsent } else { :local }, key)
}

// This edits the newest save, which a tab that has slept may not have heard of. A save that can't
// be read is reported before anything is written over it.
pub fn change<R: Owned, E>(make_change: pure fn(edit Work) -> R fails E) -> R fails E {
  damage.look_for_any()

  // The slot would set aside one more copy of the damage, and save nothing if that didn't fit.
  if @newest.is_unreadable and damage.is_kept {
    _ = Storage.set(:unsent, key, json.encode(@newest.value))
  }

  answer = @newest.change(make_change)
  @last_written = @work.sketch()
  answer
}
