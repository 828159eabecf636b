// The steps that Undo and Redo go through.
import extra/undo
import ./sketch { Sketch }
import ./work { Work }

const most_steps = 200

// A run of `typing` in the title is one step. A `new_map` was started or opened.
pub type StepKind = revision | typing | new_map

pub type Direction = back | forward

// Each map that's started or opened has the next number.
data Step { work: Work, map_number: Int }

// `is_typing` says that the latest step is a run of typing, which the next key would join.
pub type History { steps: undo.History<Step>, map_number: Int = 0, is_typing: Bool = false }

pub fn History.new() -> History {
  History { steps: undo.History<Step>.new(max_steps: most_steps) }
}

pub fn History.can_undo(self) -> Bool { @steps.can_undo() }

pub fn History.can_redo(self) -> Bool { @steps.can_redo() }

pub fn History.record(edit self, take before: Work, kind: StepKind) {
  if not (@is_typing and kind == :typing) {
    @steps.record(Step { work: before, map_number: @map_number })
  }

  if kind == :new_map { @map_number += 1 }
  @is_typing = kind == :typing
}

// The way from the sketch that was `shown` to the work of another step.
pub type Restoration { shown: Sketch, wanted: Work, is_same_map: Bool }

// This is none if there's no step that way.
pub fn History.step(edit self, direction: Direction, shown: Work) -> Restoration? {
  var step = Step { work: shown, map_number: @map_number }
  has_moved = match direction {
    :back => @steps.undo(edit step)
    :forward => @steps.redo(edit step)
  }

  if not has_moved { return none }
  is_same_map = step.map_number == @map_number
  @map_number = step.map_number
  @is_typing = false
  Restoration { shown: shown.sketch(), wanted: step.work, is_same_map }
}

pub fn Restoration.apply_to(self, edit work: Work) {
  // The history only leads from the sketch that was shown, so it can't replace any other.
  if work.sketch() != @shown { return }

  // Undo doesn't take back the saving of a file, but another map comes back as it was left.
  if @is_same_map { work.revise(@wanted.sketch()) } else { work = copy @wanted }
}
