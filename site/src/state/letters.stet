// What the places on the map are called, and where that's written.
import browser
import ../map/gazetteer { Gazetteer }
import ../map/labels
import ../map/labels/label { Label }
import ../map/labels/marks { Mark }
import ../map/layout
import ../paint/brush
import ../paint/ornaments
import ../water/terrain { Cell }
import ./easel
import ./studio
import ./survey

pub live gazetteer: Gazetteer? =
  survey.atlas.map(atlas => Gazetteer.of(atlas.value, studio.sketch.names))

var title_width = layout.widest_title

task measure_title {
  restart on studio.title

  @title_width =
    ornaments.title_width(brush.on_blank(document.create_element("canvas")), studio.title)
}

// Every name that has room, whether or not it's shown.
pub live placed: List<Label> = if survey.atlas is some(atlas) and @gazetteer is some(gazetteer) {
  labels.place(atlas.value, gazetteer, @title_width)
} else {
  []
}

pub live shown_labels = @placed.filter(label => easel.look.shows(label.age is not none))

pub live shown_marks: List<Mark> = if survey.atlas is some(atlas)
    and @gazetteer is some(gazetteer) {
  marks.all(atlas.value, gazetteer).filter(mark => easel.look.shows(mark.age is not none))
} else {
  []
}

pub live inked: List<Cell> = if survey.atlas is some(atlas) and @gazetteer is some(gazetteer) {
  gazetteer.named_streams(atlas.value)
} else {
  []
}
