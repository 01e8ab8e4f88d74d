// What's drawn over the land while a year is being planned.
import browser
import math { tau }

import ../rules/fire { Spread }
import ../rules/grid { Direction, Place, place_count }
import ../rules/plan { Job }
import ./brush { Pen, line, oval, placed, polygon }
import ./layout { center, point }

// Tints some patches, and draws a line round the outside of them.
pub fn region(pen: Pen, tint: Str, edge: Str, includes: fn(Place) -> Bool) {
  pen.begin_path()
  for place in 0..place_count {
    if includes(place) { brush.trace_hexagon(pen, center(place)) }
  }

  pen.fill_style = tint
  pen.fill()
  outline(pen, edge, 2.5, includes)
}

pub fn outline(pen: Pen, color: Str, width: F64, includes: fn(Place) -> Bool) {
  pen.begin_path()
  for place in 0..place_count {
    if not includes(place) { continue }
    for side in Direction.all {
      if grid.step(place, side) is some(next) and includes(next) { continue }
      (from, to) = layout.ends_of(side)
      pen.move_to(center(place).x + from.x, center(place).y + from.y)
      pen.line_to(center(place).x + to.x, center(place).y + to.y)
    }
  }

  brush.stroke(pen, color, width)
}

pub fn planned_burn(pen: Pen, fires: Spread) {
  region(pen, "rgb(92 66 60 / 0.82)", "#ff7a2e", place => fires[place] is not none)
}

pub fn possible_burn(pen: Pen, fires: Spread) {
  region(pen, "rgb(235 70 20 / 0.42)", "#fff1d0", place => fires[place] is not none)
}

pub fn cursor(pen: Pen, place: Place) {
  pen.begin_path()
  brush.trace_hexagon(pen, center(place), size: 0.94)
  brush.stroke(pen, "rgb(40 25 10 / 0.5)", 5.0)
  brush.stroke(pen, "white", 2.5)
}

// A ring and an arrow point out the stand that the advice would clear.
pub fn suggestion(pen: Pen, place: Place) {
  (yellow, edge) = ("#ffe11a", "#33261a")
  pen.begin_path()
  brush.trace_hexagon(pen, center(place))
  brush.stroke(pen, edge, 8.0)
  brush.stroke(pen, yellow, 4.5)
  placed(pen, center(place), 1.0, false, () => {
    polygon(pen, yellow, [
      (0.0, -2.0), (-17.0, -22.0), (-7.0, -22.0), (-7.0, -46.0), (7.0, -46.0), (7.0, -22.0),
      (17.0, -22.0),
    ])
    pen.close_path()
    brush.stroke(pen, edge, 2.0)
  })
}

pub fn job(pen: Pen, planned: Job, seconds: F64) {
  placed(pen, center(planned.place), 1.0, false, () => match planned.work {
    :long_burn | :short_burn => torch(pen, seconds)
    :clearing => cross(pen)
    :blind => {}
  })
}

fn torch(pen: Pen, seconds: F64) {
  oval(pen, "#fff6e2", 0.0, 0.0, 15.0, 15.0)
  placed(pen, point(0.0, 10.0), 0.8, false, () => flame(pen, (seconds * 6.0).sin()))
}

fn cross(pen: Pen) {
  oval(pen, "#fff6e2", 0.0, 0.0, 15.0, 15.0)
  line(pen, "#b4491c", 3.5, [(-6.0, -6.0), (6.0, 6.0)])
  line(pen, "#b4491c", 3.5, [(-6.0, 6.0), (6.0, -6.0)])
}

// `sway` goes from -1 to 1.
pub fn flame(pen: Pen, sway: F64) {
  teardrop(pen, "#ea4e1b", 9.0, 27.0, sway * 4.0)
  teardrop(pen, "#ffc933", 5.0, 15.0, sway * -2.0)
}

fn teardrop(pen: Pen, color: Str, girth: F64, height: F64, lean: F64) {
  pen.fill_style = color
  pen.begin_path()
  pen.move_to(0, 0)
  pen.bezier_curve_to(-girth * 1.6, -1, -girth * 0.6, -height * 0.6, lean, -height)
  pen.bezier_curve_to(girth * 0.6, -height * 0.6, girth * 1.6, -1, 0, 0)
  pen.fill()
}

// A drop of water, struck out, marks grass that cattle can't reach.
pub fn out_of_reach(pen: Pen, place: Place) {
  placed(pen, center(place) + point(22.0, 11.0), 1.0, false, () => {
    oval(pen, "rgb(255 246 226 / 0.85)", 0.0, -5.0, 8.0, 8.0)
    teardrop(pen, "#4d8fb0", 4.0, 11.0, 0.0)
    line(pen, "#7a3a22", 1.4, [(-5.0, 0.0), (5.0, -10.0)])
  })
}

// Over next spring's land, the wind has to say that it isn't next spring's.
pub fn wind(pen: Pen, from: Direction, is_looking_ahead: Bool, seconds: F64) {
  oval(pen, "rgb(255 250 238 / 0.9)", 44.0, 44.0, 26.0, 26.0)
  heading = layout.middle_of(from) * -1.0
  placed(pen, point(44.0, 44.0), 1.0, false, () => {
    pen.rotate(heading.y.atan2(heading.x))
    pen.translate(2.0 * (seconds * tau / 2.0).sin(), 0)
    line(pen, "#2f4a5a", 4.0, [(-15.0, 0.0), (6.0, 0.0)])
    polygon(pen, "#2f4a5a", [(3.0, -9.0), (18.0, 0.0), (3.0, 9.0)])
  })

  pen.font = "italic 19px Georgia, serif"
  pen.text_align = :left
  pen.fill_style = "#1f3644"
  pen.fill_text("Wind from the {from.name}", 80, 50)
  if is_looking_ahead { pen.fill_text("this spring", 80, 71) }
}
