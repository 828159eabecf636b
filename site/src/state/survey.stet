// Keeps the map up with the sketch, and with the stroke that's under the pen.
import worker
import ../map/atlas { Atlas }
import ../map/gazetteer { Gazetteer }
import ../sketch { Sketch }
import ./draft
import ./studio

// A change of names needs no new survey.
live drawn = studio.sketch.unnamed()

// Mountains rise as they're drawn, but a loop means nothing until it's closed.
live wanted = if draft.stroke is some(stroke) and not stroke.pen.is_loop {
  @drawn.plus(stroke)
} else {
  @drawn
}

var atlas: Frozen<Atlas>? = none
var surveyed: Sketch? = none

// The ground and the water, and what everything on them is called.
pub data NamedMap { atlas: Frozen<Atlas>, gazetteer: Gazetteer }

// The latest map, which may be a moment behind the pen. It's none until the first survey is done.
pub live map: NamedMap? =
  @atlas.map(atlas => NamedMap { atlas, gazetteer: Gazetteer.of(atlas.value, studio.sketch.names) })

pub live is_behind = @surveyed != @wanted

// A survey is never cut short, or a moving pen would keep any from finishing.
task keep_up {
  loop {
    await until @is_behind
    next = @wanted
    found = await worker.run(() => Atlas.of(next))
    @atlas = Frozen.of(found else Atlas.of(next))
    @surveyed = next
  }
}
