// The box that a name is typed in.
import ../map/offers { Offer }
import ../sheet { Point }
import ../sketch { Dot, longest_name, spelling_of }
import ./letters
import ./studio

// The box is open while there are any.
pub var offers = List<Offer>()
pub var choice: Size = 0
pub var typed = ""

pub live chosen: Offer? = @offers.get(@choice)

// What's there depends on the latest stroke, so this waits for the map.
pub action offer_at(point: Point) {
  restart if running

  await until not studio.is_behind
  atlas = studio.atlas else return
  gazetteer = letters.gazetteer else return
  open(offers.at(atlas.value, gazetteer, Dot.near(point)))
}

pub fn open(found: List<Offer>) {
  @typed = found[0].present
  @choice = 0
  @offers = found
}

// A name that was typed before its thing was chosen is kept.
pub fn choose(next: Size) {
  if @typed.is_blank() or @typed == @chosen?.present { @typed = @offers[next].present }
  @choice = next
}

// A field's own limit would count some letters twice.
pub fn set_typed(text: Str) {
  var kept = ""
  for letter in text.chars {
    if kept.char_count() == longest_name { break }
    kept.push_char(letter)
  }

  @typed = kept
}

pub fn keep() {
  if @chosen?.answered(spelling_of(@typed)) is some(naming) { studio.apply(:name(naming)) }
  close()
}

pub fn close() { @offers = [] }
