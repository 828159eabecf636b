// The sketch that's being worked on, and its history.
import extra/undo
import ../map/names
import ../sketch { Edit, Sketch }
import ../work { Work }
import ./draft
import ./store

// Each map that this tab starts or opens has the next number.
data Step { work: Work, map_number: Int }

var history = undo.History<Step>.new(max_steps: 200)
var map_number = 0

// The sketch that the history leads from.
var latest: Sketch? = none

// Whether the latest step is a run of typing in the title, which the next key would join.
var is_typing = false

pub live sketch = store.work.sketch()
pub live can_undo = @history.can_undo()
pub live can_redo = @history.can_redo()

pub live title = if @sketch.title.is_blank() {
  "The Isle of {names.island(@sketch.seed)}"
} else {
  @sketch.title
}

// Makes one step that can be undone, or goes on with a run of typing.
pub fn apply(made: Edit) {
  draft.drop()
  before = store.change(it => {
    found = copy it
    it.revise(found.sketch().after(made))
    found
  })

  if before.sketch() == @sketch { return }
  if not (@is_typing and made is :rename(_)) {
    @history.record(Step { work: before, map_number: @map_number })
  }

  @is_typing = made is :rename(_)
  @latest = @sketch
}

// This fails, and changes nothing, if the newest save has work in it that wasn't given up.
pub fn start_with(next: Sketch, given_up: Sketch?) {
  before = store.change(it => {
    found = copy it
    it.start_with(next, given_up)
    found
  })

  draft.drop()
  if before.sketch() == @sketch { return }
  @history.record(Step { work: before, map_number: @map_number })
  @map_number += 1
  @is_typing = false
  @latest = @sketch
}

// The sketch that's shown has gone into a file.
pub fn note_saved() {
  shown = copy @sketch
  store.change(it => it.note_saved(shown))
}

// In the middle of a stroke, this takes back just that stroke.
pub fn step_back() {
  if draft.stroke is not none { return draft.drop() }
  var step = Step { work: store.work, map_number: @map_number }
  if @history.undo(edit step) { restore(step) }
}

pub fn step_forward() {
  draft.drop()
  var step = Step { work: store.work, map_number: @map_number }
  if @history.redo(edit step) { restore(step) }
}

// The history only leads from the sketch that's shown, so it can't replace any other.
fn restore(step: Step) {
  (shown, is_same_map) = (copy @sketch, step.map_number == @map_number)
  @is_typing = false
  @map_number = step.map_number
  store.change(it => if it.sketch() == shown {
    // Undo doesn't take back the saving of a file, but another map comes back as it was left.
    if is_same_map { it.revise(step.work.sketch()) } else { it = copy step.work }
  })

  @latest = @sketch
}

// Undo mustn't erase what another tab has drawn. One that has only saved a file leaves the history
// good.
pub fn hear_other_tab() {
  if @sketch == @latest { return }
  @history.clear()
  @is_typing = false
}
