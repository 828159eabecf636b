// Invents place names. A name comes from the part of the map that it's in, so a river usually keeps
// its own while the land round it is redrawn.
import random
import ../sheet
import ../water/terrain { Cell }

const beginnings: List<Text> = [
  "Al", "Ash", "Bran", "Cal", "Cor", "Dun", "El", "Esk", "Fal", "Gal", "Hal", "Is", "Kel", "Lor",
  "Mer", "Myr", "Nar", "Or", "Per", "Ros", "Sel", "Tam", "Thal", "Ul", "Var", "Wen", "Yar",
]

const endings: List<Text> = [
  "a", "ach", "ara", "den", "dra", "en", "eth", "ian", "in", "iel", "low", "on", "ora", "wen",
  "und", "wyn",
]

const district_size = 110.0

// Don't reorder these or add to them. A subject's position and their number pick the dice for its
// names, so every saved map would get new ones. The same goes for the syllables above.
pub type Subject = river | lake | peak | island

expect Subject.all.map(subject => subject.name) == ["river", "lake", "peak", "island"]

pub data Namer { seed: u32, taken: Set<Text> = Set() }

// No name is given twice.
pub fn Namer.name(edit self, subject: Subject, cell: Cell) -> Text {
  place = sheet.center(cell) / district_size
  district = 100 * place.y.floor().to_int_clamped() + place.x.floor().to_int_clamped()
  var dice = random.stream(@seed, Subject.all.size * district + Int(subject))
  loop {
    name = beginnings[dice.below(beginnings.size)] + endings[dice.below(endings.size)]
    if @taken.add(name) { return name }
  }
}

// Stands in for a name that the mapmaker has taken. No other begins with this syllable, so the rest
// can all stay as they are.
pub fn lengthened(name: Str) -> Text {
  match name.cut(' ') {
    (title, some(own)) => "{title} Ny{own.lower_ascii()}"
    else => "Ny{name.lower_ascii()}"
  }
}

expect not beginnings.any(beginning => beginning.starts_with("Ny"))

// A river's name as it goes in a sentence.
pub fn with_article(river: Str) -> Text {
  if river.lower_ascii().starts_with("the ") { river } else { "the {river}" }
}

pub fn island(seed: u32) -> Text {
  var namer = Namer { seed }
  namer.name(:island, 0)
}
