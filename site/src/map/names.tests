test "names aren't repeated, even if every place is in one district" (seed: u32) {
  var namer = Namer { seed }
  expect Set.of(List.filled_by(24, _ => namer.name(:lake, 0))).size == 24
}
