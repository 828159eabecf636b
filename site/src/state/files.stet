// Takes maps out of the page, and brings them back.
import browser
import json
import page { Files }
import widgets/toasts
import ../paint/brush
import ../paint/chart
import ../sketch { Sketch }
import ./easel
import ./rain
import ./studio

// The old map is one Undo away.
pub fn start_with(next: Sketch) {
  rain.dry_up()
  studio.apply(:start_with(next))
}

pub action save_picture() {
  skip if running

  await until not studio.is_behind
  atlas = studio.atlas else return
  canvas = document.create_element("canvas")
  canvas.width = 2880
  canvas.height = 1920
  chart.paint(brush.on_blank(canvas), atlas.value, easel.look, studio.title)
  if await canvas.blob("image/png") is some(picture) {
    Files.download(File([picture], "{studio.title}.png", type: "image/png"))
  } else {
    toasts.show("This browser couldn’t make the picture.", kind: :error)
  }
}

pub fn save_sketch() {
  Files.download(File([json.encode(studio.sketch)], "{studio.title}.json"))
}

pub action open_sketch(file: File) {
  restart if running

  text = (await Files.read_text(file)) else ""
  if json.try_decode<Sketch>(text) is some(opened) {
    start_with(opened)
  } else {
    toasts.show("That isn’t a sketch that was saved from this page.", kind: :error)
  }
}
