// Paints the finished map, from the sea up.
import browser
import ../land/erosion { meters }
import ../map/atlas { Atlas }
import ../map/labels/label { Label }
import ../map/labels/marks { Mark }
import ../map/streams
import ../map/wash
import ../sheet
import ../water/terrain { Cell }
import ./brush { Brush, add_line, fill, ink, river_ink, stroke, trace_outlines }
import ./lettering
import ./look { Look }
import ./ornaments

// The `named` cells of rivers are inked however little they drain.
pub fn paint_ground(brush: Brush, atlas: Atlas, look: Look, named: [Cell]) {
  paint_sea(brush, atlas)
  paint_land(brush, atlas, look, named)
  trace_outlines(brush, atlas.shores)
  fill(brush, "#9cc6d6")
  stroke(brush, river_ink, 0.8)
  trace_outlines(brush, atlas.coasts)
  stroke(brush, ink, 1.2)
}

pub fn paint_lettering(brush: Brush, marks: [Mark], labels: [Label], title: Str) {
  lettering.paint(brush, marks, labels)
  ornaments.paint(brush, title)
}

fn paint_sea(brush: Brush, atlas: Atlas) {
  (x, y) = (sheet.width / 2.0, sheet.height / 2.0)
  sea = brush.create_radial_gradient(x, y, 0.6 * y, x, y, x.hypot(y))
  sea.add_color_stop(0, "#b4d0cc")
  sea.add_color_stop(1, "#98bcc2")
  brush.fill_style = sea
  brush.fill_rect(0, 0, sheet.width, sheet.height)
  for at, ripple in atlas.ripples {
    trace_outlines(brush, ripple)
    fill(brush, "rgb(240 246 228 / 0.17)")
    stroke(brush, "rgb(50 92 106 / {0.5 - 0.11 * F64(at)})", 0.5)
  }
}

fn paint_land(brush: Brush, atlas: Atlas, look: Look, named: [Cell]) {
  brush.save()
  trace_outlines(brush, atlas.coasts)
  brush.clip()
  paint_wash(brush, match look.tint {
    :height => atlas.height_wash
    :basin => atlas.basin_wash
  })

  trace_outlines(brush, atlas.contours)
  stroke(brush, "rgb(92 62 30 / 0.25)", 0.45)
  if look.tint == :basin {
    trace_outlines(brush, atlas.divides)
    stroke(brush, "rgb(74 56 40 / 0.6)", 0.55)
  }

  paint_rivers(brush, atlas, look, named)
  brush.restore()
}

// Stretches of nearly the same width are inked together, which is much quicker than one by one.
fn paint_rivers(brush: Brush, atlas: Atlas, look: Look, named: [Cell]) {
  var by_tenths = Map<Int, List<streams.Reach>>()
  for reach in streams.reaches(atlas.water, atlas.bends, look.least_count(), named) {
    if reach.on_open_water { continue }
    by_tenths.get_or_insert((reach.width * 10.0).round().to_int_clamped(), []).push(reach)
  }

  for tenths, reaches in by_tenths {
    brush.begin_path()
    for reach in reaches { add_line(brush, [reach.from, reach.to]) }
    stroke(brush, river_ink, F64(tenths) / 10.0)
  }
}

// The browser blends the few pixels smoothly as it stretches them over the sheet.
fn paint_wash(brush: Brush, pixels: [u8]) {
  picture = OffscreenCanvas(wash.pixels_across, sheet.rows)
  context = picture.get_context("2d") else panic("a new canvas has a 2D context")
  context.put_image_data(ImageData(Uint8ClampedArray(pixels), wash.pixels_across), 0, 0)
  (across, down) = (sheet.spacing / 2.0, sheet.row_height)
  brush.image_smoothing_quality = :high
  brush.draw_image(
    picture,
    -across / 2.0,
    -down / 2.0,
    across * F64(wash.pixels_across),
    down * F64(sheet.rows),
  )
}
