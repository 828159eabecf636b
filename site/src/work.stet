// The sketch that the browser keeps, and whether replacing it would lose anything.
import codec
import format
import json { Json }
import sha256
import ./sketch { Sketch }

// `safe` is the fingerprint of the sketch as it was started, opened or last saved to a file. An
// earlier version of the page kept a bare sketch, which reads as one that has no fingerprint.
pub type Work { flat: format.Flat<Sketch>, safe: Text? }
pub Work is Json

pub data WouldBeLost {}

// A second copy of the sketch would halve the size of map that the browser has room for.
fn fingerprint(sketch: Sketch) -> Text {
  // A sketch with no names has the fingerprint that earlier versions of the page gave it.
  codec.hex(sha256.sha256(json.encode(sketch).replace(`,"names":[]`, "")))
}

pub fn Work.new(take sketch: Sketch) -> Work {
  claim result.sketch() == sketch and result.is_safe()

  Work { safe: fingerprint(sketch), flat: format.Flat(sketch) }
}

pub fn Work.sketch(self) -> read Sketch { @flat.value }

pub fn Work.is_safe(self) -> Bool { @safe == fingerprint(@sketch()) }

// Changing the sketch never counts as saving it.
pub fn Work.revise(edit self, take revised: Sketch) {
  claim @sketch() == revised and @safe == old @safe
  claim if old @is_safe() {
    @is_safe() == (fingerprint(revised) == fingerprint(old @sketch()))
  }

  @flat = format.Flat(revised)
}

// The file may be out of date, if it came from a tab that has slept.
pub fn Work.note_saved(edit self, file: Sketch) {
  claim @sketch() == old @sketch()
  claim if file == @sketch() { @is_safe() } else { @safe == old @safe }

  if file == @sketch() { @safe = fingerprint(@sketch()) }
}

// `given_up` is the sketch that the mapmaker has agreed to lose, if any.
pub fn Work.start_with(edit self, next: Sketch, given_up: Sketch?) {
  claim succeeds == (old @is_safe() or given_up == old @sketch())
  claim if succeeds { @sketch() == next and @is_safe() } else { identical(self, old self) }

  if not @is_safe() and given_up != @sketch() { fail WouldBeLost {} }
  self = Work(next)
}
