// The raindrop. It stays where it was dropped, so its journey changes as the land is redrawn.
import page { Window }
import ../map/journey { Journey }
import ../sheet { Point }
import ../water/terrain { Cell }
import ./survey

var landing: Cell? = none

// How much of its journey the drop has made, from 0 to 1.
pub var progress = 0.0

pub live has_fallen = @landing is not none

pub live journey: Journey? = if @landing is some(cell) and survey.map is some(map) {
  Journey.from(map.atlas.value, map.gazetteer, cell)
} else {
  none
}

pub action fall_on(point: Point) {
  restart if running

  @landing = sheet.cell_at(point)
  @progress = if Window.matches_media("(prefers-reduced-motion: reduce)") { 1.0 } else { 0.0 }
  milliseconds = 600.0 + 20.0 * F64(min(@journey?.steps() else 0, 250))
  began = await Window.next_frame()
  while @progress < 1.0 {
    now = await Window.next_frame()
    @progress = min((now - began) / milliseconds, 1.0)
  }
}

pub fn dry_up() {
  fall_on.stop()
  @landing = none
}
