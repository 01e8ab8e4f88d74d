// The hills' rims and names, and the blinds that stand on them.
import browser

import ../rules/grid { distance }
import ../rules/habitat { Hill }
import ./brush { Pen }
import ./landmarks
import ./layout { Point, center, point }
import ./marks

pub fn rims(pen: Pen) {
  for hill in Hill.all {
    marks.outline(pen, "rgb(255 248 225 / 0.85)", 2.0, place => distance(hill.crown, place) <= 1)
  }
}

pub fn blinds(pen: Pen, hills: [Hill]) {
  for hill in hills {
    brush.placed(
      pen,
      center(hill.crown) + point(-42.0, -8.0),
      1.0,
      false,
      () => landmarks.blind(pen),
    )
  }
}

const name_font = "italic 600 14px Georgia, serif"
const name_height = 18.0

fn name_center(hill: Hill) -> Point { center(hill.crown) + point(0.0, 85.0) }

pub fn names(pen: Pen) {
  pen.font = name_font
  pen.text_align = :center
  for hill in Hill.all {
    at = name_center(hill)
    half = pen.measure_text(hill.title).width / 2.0
    brush.line(pen, "rgb(255 250 238 / 0.92)", name_height, [
      (at.x - half, at.y),
      (at.x + half, at.y),
    ])
    pen.fill_style = "#33261a"
    pen.fill_text(hill.title, at.x, at.y + 4.5)
  }
}

// A name's width depends on the device's fonts, so it takes a pen to measure it.
pub fn named_at(pen: Pen, spot: Point) -> Hill? {
  pen.font = name_font
  Hill.all.first_where(hill => {
    offset = spot - name_center(hill)
    width = pen.measure_text(hill.title).width + name_height
    offset.x.abs() <= width / 2.0 and offset.y.abs() <= name_height / 2.0
  })
}
