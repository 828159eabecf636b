fn titled(title: Str) -> Work { Work(Sketch { title, strokes: [] }) }

// Takes a step as the page does, and returns the title that's left.
fn go(edit history: History, edit work: Work, direction: Direction) -> Text? {
  (try history.step(direction, work)).apply_to(edit work)
  work.sketch().title
}

test "a run of typing is one step, which anything else ends" {
  var history = History(), work = titled("e")
  for (before, kind) in [
    ("a", StepKind.typing),
    ("b", StepKind.typing),
    ("c", StepKind.revision),
    ("d", StepKind.typing),
  ] {
    history.record(titled(before), kind)
  }

  for title in ["d", "c", "a"] { expect go(edit history, edit work, :back) == title }
  expect go(edit history, edit work, :back) is none and not history.can_undo()
  for title in ["c", "d", "e"] { expect go(edit history, edit work, :forward) == title }
  history.record(work, :typing)
  expect go(edit history, edit work, :back) == "e"
}

test "Undo doesn't take back a saving, but another map comes back as it was left" {
  kind = each(StepKind.revision, StepKind.new_map)
  var history = History(), work = titled("Skye")
  history.record(titled("Mull"), kind)
  expect go(edit history, edit work, :back) == "Mull"
  expect work.is_safe() == (kind == :new_map)
  expect go(edit history, edit work, :forward) == "Skye" and work.is_safe()
}

test "a step back doesn't replace a sketch that it wasn't taken from" {
  var history = History(), theirs = titled("Iona")
  history.record(titled("Mull"), :revision)
  restoration = history.step(:back, titled("Skye")) else panic("there's a step")
  restoration.apply_to(edit theirs)
  expect theirs.sketch().title == "Iona"
}
