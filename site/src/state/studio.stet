// The sketch that's being worked on, and its history.
import json
import storage
import extra/undo
import ../map/names
import ../samples
import ../sketch { Edit, Sketch }
import ../work { Work }
import ./damage { Damage }
import ./draft

// Each map that this tab starts or opens has the next number.
data Step { work: Work, map_number: Int }

var history = undo.History<Step>.new(max_steps: 200)
var map_number = 0

// The sketch that the history leads from.
var latest: Sketch? = none

// Whether the latest step is a run of typing in the title, which the next key would join.
var is_typing = false

// Earlier versions of the page kept the sketch here, where a crash could lose the latest strokes.
live saved_earlier = storage.slot("sketch", Work(samples.example()))

// Undo mustn't erase what another tab has drawn. A `change` that finds such work runs this too.
live saved =
  storage.slot("sketch", @saved_earlier.value, area: :unsent, on.outside_change: hear_other_tab())

pub live sketch = @saved.value.sketch()
pub live can_undo = @history.can_undo()
pub live can_redo = @history.can_redo()

pub live title = if @sketch.title.is_blank() {
  "The Isle of {names.island(@sketch.seed)}"
} else {
  @sketch.title
}

// Makes one step that can be undone, or goes on with a run of typing. It edits the newest save,
// which a tab that has slept may not have heard of.
pub fn apply(made: Edit) {
  draft.drop()
  before = change_saved(it => {
    found = copy it
    it.revise(found.sketch().after(made))
    found
  })

  if before.sketch() == @sketch { return }
  if not (@is_typing and made is :rename(_)) {
    @history.record(Step { work: before, map_number: @map_number })
  }

  @is_typing = made is :rename(_)
  @latest = @sketch
}

// This fails, and changes nothing, if the newest save has work in it that wasn't given up.
pub fn start_with(next: Sketch, given_up: Sketch?) {
  before = change_saved(it => {
    found = copy it
    it.start_with(next, given_up)
    found
  })

  draft.drop()
  if before.sketch() == @sketch { return }
  @history.record(Step { work: before, map_number: @map_number })
  @map_number += 1
  @is_typing = false
  @latest = @sketch
}

// The sketch that's shown has gone into a file.
pub fn note_saved() {
  shown = copy @sketch
  change_saved(it => it.note_saved(shown))
}

// In the middle of a stroke, this takes back just that stroke.
pub fn step_back() {
  if draft.stroke is not none { return draft.drop() }
  var step = Step { work: @saved.value, map_number: @map_number }
  if @history.undo(edit step) { restore(step) }
}

pub fn step_forward() {
  draft.drop()
  var step = Step { work: @saved.value, map_number: @map_number }
  if @history.redo(edit step) { restore(step) }
}

// The history only leads from the sketch that's shown, so it can't replace any other.
fn restore(step: Step) {
  (shown, is_same_map) = (copy @sketch, step.map_number == @map_number)
  @is_typing = false
  @map_number = step.map_number
  change_saved(it => if it.sketch() == shown {
    // Undo doesn't take back the saving of a file, but another map comes back as it was left.
    if is_same_map { it.revise(step.work.sketch()) } else { it = copy step.work }
  })

  @latest = @sketch
}

// A tab that has only saved a file leaves the history good.
fn hear_other_tab() {
  if @sketch == @latest { return }
  @history.clear()
  @is_typing = false
}

// A save that can't be read is reported before anything is written over it.
fn change_saved<R: Owned, E>(make_change: pure fn(edit Work) -> R fails E) -> R fails E {
  report_damage()

  // The slot would set aside one more copy of the damage, and save nothing if that didn't fit.
  if @saved.is_unreadable and damage.is_kept {
    _ = Storage.set(:unsent, "sketch", json.encode(@saved.value))
  }

  @saved.change(make_change)
}

task check_first_save { report_damage() }

// A slot doesn't tell of another tab's save that it can't read, and keeps the value that it had.
live other_tabs = storage.watch("sketch", on.outside_change: report_damage())

// An earlier version's save only matters while there's no newer one.
live is_damaged = @saved.is_unreadable or (@saved.found is none and @saved_earlier.is_unreadable)

fn report_damage() {
  @saved.read_again()
  if not @is_damaged { return }
  text = Storage.get(if @saved.is_unreadable { :unsent } else { :local }, "sketch") else return
  is_example = @saved.found is none and @saved_earlier.found is none
  damage.note(Damage { text, stand_in: if is_example { :example } else { :older_map(@title) } })
}

// Until the damage has been saved over, each visit finds it, and has to know that it was dismissed.
task forget_damage {
  run while damage.is_any_dismissed and not @is_damaged

  damage.forget_dismissed()
}
