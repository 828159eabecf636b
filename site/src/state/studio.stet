// The sketch that's being worked on. Every change to it comes through here, so it can be undone.
import ../history { Direction, History, StepKind }
import ../map/names
import ../sketch { Edit, Sketch }
import ../work { Work }
import ./draft
import ./store

var history = History()

pub live sketch = store.work.sketch()
pub live can_undo = @history.can_undo()
pub live can_redo = @history.can_redo()

pub live title = if @sketch.title.is_blank() {
  "The Isle of {names.island(@sketch.seed)}"
} else {
  @sketch.title
}

pub fn apply(made: Edit) {
  kind: StepKind = if made is :retitle(_) { :typing } else { :revision }
  make_step(kind, it => it.revise(it.sketch().after(made)))
}

// This fails, and changes nothing, if the newest save has work in it that wasn't given up.
pub fn start_with(next: Sketch, given_up: Sketch?) {
  make_step(:new_map, it => it.start_with(next, given_up))
}

// A change that leaves the sketch as it was is no step.
fn make_step<E>(kind: StepKind, make_change: pure fn(edit Work) fails E) fails E {
  before = store.change(it => {
    found = copy it
    make_change(edit it)
    found
  })

  draft.drop()
  if before.sketch() != @sketch { @history.record(before, kind) }
}

// The sketch that's shown has gone into a file.
pub fn note_saved() {
  shown = copy @sketch
  store.change(it => it.note_saved(shown))
}

// In the middle of a stroke, this takes back just that stroke.
pub fn step_back() {
  if draft.stroke is none { take_step(:back) } else { draft.drop() }
}

pub fn step_forward() {
  draft.drop()
  take_step(:forward)
}

fn take_step(direction: Direction) {
  restoration = @history.step(direction, store.work) else return
  store.change(it => restoration.apply_to(edit it))
}

// Another tab has changed the sketch, and Undo mustn't erase what it did.
pub fn forget_history() { @history = History() }
