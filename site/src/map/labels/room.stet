// What a name has to keep clear of.
import ../../sheet
import ../layout
import ./label { Label, letter_height }
import ./marks { Mark }

// No name comes this near to the edge of the sheet.
pub const margin = 20.0

// Nor does one come this near to the middle of a mark. It's just outside the ring of a town's.
const mark_clearance = 3.5

// The sheet, less its frame and ornaments, these marks, and the names that are already `placed`.
pub data Room { marks: [Mark], placed: [Label], title_width: F64 = layout.widest_title }

pub fn Room.fits(self, label: Label) -> Bool {
  @marks.all(mark => is_clear_of(label, mark))
    and @placed.all(other => not label.crowds(other))
    and label.spine().all(
      point => sheet.distance_to_edge(point) > margin
        and layout.distance_to_ornament(point, @title_width) > 0.6 * letter_height
    )
}

// Most marks are well above or below the name, and the first test tells so quickly.
fn is_clear_of(label: Label, mark: Mark) -> Bool {
  (mark.point.y - label.middle.y).abs() > label.width * label.along.y.abs() / 2.0 + letter_height
    or label.distance_to(mark.point) > mark_clearance
}
