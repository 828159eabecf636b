import ../doodles { name, stroke, wide_island }
import ../sketch { Name }

fn described(atlas: Atlas, names: [Name]) -> List<Text> {
  gazetteer = Gazetteer.of(atlas, names)
  gazetteer.entries.map(entry => describe(atlas, gazetteer, entry))
}

test "a brook that ends in a wide lake isn't credited with the lake" {
  atlas = Atlas.of(wide_island([stroke(:water, [(250, 180), (700, 180), (700, 460), (250, 460)])]))
  expect described(atlas, [name(:river, "Brook", 387, 187)])
    == ["River, 12 km, drains 54 km², flows into Lake Isdra"]
}
