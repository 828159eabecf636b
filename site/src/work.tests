test "an earlier version's save opens as unsaved, and that version can open ours" (sketch: Sketch) {
  earlier = json.decode<Work>(json.encode(sketch))
  expect earlier.sketch() == sketch and not earlier.is_safe()
  expect json.decode<Sketch>(json.encode(Work(sketch))) == sketch
}

test "once it's read back, a map is safe just if it's as it began" (first: Sketch, other: Sketch) {
  revised = each(
    first,
    Sketch { ..first, title: other.title },
    Sketch { ..first, strokes: other.strokes },
    Sketch { ..first, names: other.names },
  )
  var kept = Work(first)
  kept.revise(revised)
  expect json.decode<Work>(json.encode(kept)).is_safe() == (revised == first)
}

test "a map that was kept as saved before there were names still counts as saved" {
  kept = json.decode<Work>(
    `{"title":"Mull","seed":3,"strokes":[{"pen":"ridge","dots":[{"x":1,"y":2}]}],"safe":"49405eacea9c5e01a9471949d18198fb4fb41831a8a39606cac5b3434cc5479e"}`
  )
  expect kept.is_safe() and kept.sketch().names == []
}
