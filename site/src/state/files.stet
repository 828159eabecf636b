// Takes maps out of the page, and brings them back.
import browser
import json
import page { Files }
import widgets/toasts
import ../paint/brush
import ../paint/chart
import ../sketch { Sketch }
import ./easel
import ./hand { Tool }
import ./letters
import ./rain
import ./studio
import ./survey

// A map that's waiting to replace the sketch that was asked `about`.
pub data Question { about: Sketch, next: Sketch, tool: Tool?, is_repeated: Bool }
pub type Answer = save | replace | cancel

pub var question: Question? = none

// If work would be lost, this asks and does nothing else. The old map is one Undo away.
pub fn start_with(next: Sketch, tool: Tool? = none, given_up: Sketch? = none) {
  studio.start_with(next, given_up) catch _ {
    @question = Question { about: studio.sketch, next, tool, is_repeated: @question is not none }
    return
  }

  @question = none
  rain.dry_up()
  if tool is some(chosen) { hand.pick_up(chosen) }
}

// An answer doesn't cover what another tab has done since the question was put.
pub fn answer(given: Answer) {
  asked = (copy @question) else return
  match given {
    :save => {
      save_sketch()
      start_with(asked.next, asked.tool)
    }
    :replace => start_with(asked.next, asked.tool, given_up: asked.about)
    :cancel => @question = none
  }
}

pub action save_picture() {
  skip if running

  await until not survey.is_behind
  map = survey.map else return
  canvas = document.create_element("canvas")
  canvas.width = 2880
  canvas.height = 1920
  pen = brush.on_blank(canvas)
  chart.paint_ground(pen, map.atlas.value, easel.look, letters.inked)
  chart.paint_lettering(pen, letters.shown_marks, letters.shown_labels, studio.title)
  if await canvas.blob("image/png") is some(picture) {
    Files.download(File([picture], "{studio.title}.png", type: "image/png"))
  } else {
    toasts.show("This browser couldn’t make the picture.", kind: :error)
  }
}

pub fn save_sketch() {
  Files.download(File([json.encode(studio.sketch)], "{studio.title}.json"))
  studio.note_saved()
}

pub fn save_damaged(text: Str) { Files.download(File([text], "Damaged map.txt")) }

pub action open_sketch(file: File) {
  restart if running

  text = (await Files.read_text(file)) else ""
  if json.try_decode<Sketch>(text) is some(opened) {
    start_with(opened)
  } else {
    toasts.show("That isn’t a sketch that was saved from this page.", kind: :error)
  }
}
