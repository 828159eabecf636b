// The Name tool: the box that a name is typed in, and the dragging of towns and regions.
import widgets/toasts
import ../map/offers { Movable, Offer }
import ../sheet { Point }
import ../sketch { Dot, Name, spelling_of }
import ../typing { Typing }
import ./draft
import ./easel
import ./letters
import ./studio
import ./survey

// The box is open while there are any.
pub var offers = List<Offer>()
pub var choice: Size = 0
pub var typed = ""

pub live chosen: Offer? = @offers.get(@choice)

// A press that hasn't been lifted. It becomes a drag, with a `to`, once it's past its `slack`.
pub data Grip { movable: Movable?, from: Point, slack: F64, to: Point? = none }

pub var grip: Grip? = none

pub fn press(point: Point, reach: F64, slack: F64) {
  movable = if easel.look.has_names and survey.map is some(map) {
    offers.movable_at(map.gazetteer, letters.placed, point, reach)
  } else {
    none
  }

  @grip = Grip { movable, from: point, slack }
}

pub fn drag_to(point: Point) {
  if edit @grip is some(held)
      and (held.to is not none or sheet.distance(held.from, point) > held.slack) {
    held.to = point
  }
}

pub fn lift() {
  held = @grip.take() else return
  if held.movable is some(movable) and held.to is some(to) {
    move(movable.name, movable.pin_after_drag(held.from, to))
  } else {
    offer_at(held.from, held.movable?.name)
  }
}

pub fn let_go() {
  @grip = none
  offer_at.stop()
}

// Where the water is depends on the latest stroke, and an edit would drop one that's under way.
action move(name: Name, pin: Dot) {
  queue if running

  await until not survey.is_behind and draft.stroke is none
  map = survey.map else return
  if name.kind == :town and not map.atlas.is_dry(pin.point()) {
    toasts.show("A town can’t go in the water, so {name.text} stays where it was.")
  } else {
    studio.apply(:name(:move(name, pin)))
  }
}

// What's there depends on the latest stroke, so this waits for the map.
action offer_at(point: Point, held: Name?) {
  restart if running

  await until not survey.is_behind
  map = survey.map else return
  var found = offers.at(map.atlas.value, map.gazetteer, Dot.near(point))
  if held is some(name) { found.insert(0, Offer.of(name)) }
  open(found)
}

pub live is_opening = offer_at.running

pub fn open(found: List<Offer>) {
  @typed = found[0].present
  @choice = 0
  @offers = found
}

// A name that was typed before its thing was chosen is kept.
pub fn choose(next: Size) {
  if @typed.is_blank() or @typed == @chosen?.present { @typed = @offers[next].present }
  @choice = next
}

// Returns what's kept of it.
pub fn set_typed(typing: Typing) -> Typing {
  kept = typing.fitted(@typed.char_list())
  @typed = Text.from_chars(kept.head + kept.tail)
  kept
}

pub fn keep() {
  if @chosen?.answered(spelling_of(@typed)) is some(naming) { studio.apply(:name(naming)) }
  close()
}

pub fn close() { @offers = [] }
