// The hills' rims and names, and the blinds that stand on them.
import browser

import ../rules/grid { distance }
import ../rules/habitat { Hill }
import ./brush { Pen }
import ./landmarks
import ./layout { center, point }
import ./marks

pub fn rims(pen: Pen) {
  for hill in Hill.all {
    marks.outline(pen, "rgb(255 248 225 / 0.85)", 2.0, place => distance(hill.crown, place) <= 1)
  }
}

pub fn blinds(pen: Pen, hills: [Hill]) {
  for hill in hills {
    brush.placed(
      pen,
      center(hill.crown) + point(-42.0, -8.0),
      1.0,
      false,
      () => landmarks.blind(pen),
    )
  }
}

pub fn names(pen: Pen) {
  pen.font = "italic 600 14px Georgia, serif"
  pen.text_align = :center
  for hill in Hill.all {
    at = center(hill.crown) + point(0.0, 85.0)
    half = pen.measure_text(hill.title).width / 2.0
    brush.line(pen, "rgb(255 250 238 / 0.92)", 18.0, [(at.x - half, at.y), (at.x + half, at.y)])
    pen.fill_style = "#33261a"
    pen.fill_text(hill.title, at.x, at.y + 4.5)
  }
}
