// Picks out the thing that's being named.
import browser
import math { tau }
import ../map/atlas { Atlas }
import ../map/offers { Offer }
import ../map/outlines
import ../sheet { Point }
import ./brush { Brush, add_line, fill, stroke, trace_outlines }

const color = "#d6217f"

pub fn paint(brush: Brush, atlas: Atlas, offer: Offer) {
  pin = offer.pin.point()
  thing = atlas.nearest(offer.kind, pin)?.thing else return paint_ring(brush, pin)
  match thing.kind {
    :river => {
      brush.begin_path()
      add_line(brush, atlas.river_line(thing))
    }
    :lake => {
      trace_outlines(brush, outlines.around(cell => atlas.nameable.is_in_lake(cell, thing)))
      fill(brush, "{color}44")
    }
    else => return paint_ring(brush, sheet.center(thing.cell))
  }

  glow(brush)
}

pub fn paint_ring(brush: Brush, middle: Point) {
  brush.begin_path()
  brush.arc(middle.x, middle.y, 9.0, 0, tau)
  glow(brush)
}

fn glow(brush: Brush) {
  stroke(brush, "#ffffffcc", 6.0)
  stroke(brush, color, 3.0)
}
