test "an earlier version's save opens as unsaved, and that version can open ours" (sketch: Sketch) {
  earlier = json.decode<Work>(json.encode(sketch))
  expect earlier.sketch() == sketch and not earlier.is_safe()
  expect json.decode<Sketch>(json.encode(Work(sketch))) == sketch
}

test "once it's read back, a map is safe just if it's as it began" (first: Sketch, other: Sketch) {
  revised =
    each(first, Sketch { ..first, title: other.title }, Sketch { ..first, strokes: other.strokes })
  var kept = Work(first)
  kept.revise(revised)
  expect json.decode<Work>(json.encode(kept)).is_safe() == (revised == first)
}
