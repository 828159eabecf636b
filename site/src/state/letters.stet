// Where the names and marks are written on the map, and which rivers are inked for their names.
import browser
import ../map/labels
import ../map/labels/label { Label }
import ../map/labels/marks { Mark }
import ../map/layout
import ../paint/brush
import ../paint/ornaments
import ../water/terrain { Cell }
import ./easel
import ./studio
import ./survey

var title_width = layout.widest_title

task measure_title {
  restart on studio.title

  @title_width =
    ornaments.title_width(brush.on_blank(document.create_element("canvas")), studio.title)
}

// Every name that has room, whether or not it's shown.
pub live placed: List<Label> = if survey.map is some(map) {
  labels.place(map.atlas.value, map.gazetteer, @title_width)
} else {
  []
}

pub live shown_labels = @placed.filter(label => easel.look.shows(label.age is not none))

pub live shown_marks: List<Mark> = if survey.map is some(map) {
  marks.all(map.atlas.value, map.gazetteer).filter(mark => easel.look.shows(mark.age is not none))
} else {
  []
}

pub live inked: List<Cell> = if survey.map is some(map) {
  map.gazetteer.named_streams(map.atlas.value)
} else {
  []
}
