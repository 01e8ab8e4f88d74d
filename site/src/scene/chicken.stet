// A greater prairie chicken, about 100 units long, with its feet at the origin.
import browser

import ./brush { Pen, line, oval, polygon }
import ./layout { noise }

const buff = "#dcbd8c"
const barring = "#5c3a22"
const dark = "#33211a"

// `boom` is how full a cock's air sacs are, from 0 to 1. `stamp` lifts one foot or the other, from
// -1 to 1.
pub data Pose {
  boom: F64 = 0.0,
  stamp: F64 = 0.0,
  leap: F64 = 0.0,
  drift: F64 = 0.0,
  faces_left: Bool = false,
}

// A cock drums his feet as he runs, stops to boom, and now and then leaps. Then he turns back.
pub fn dance(bird: Int, seconds: F64) -> Pose {
  time = seconds / (3.4 + noise(bird, 1)) + 9.0 * noise(bird, 2)
  (round, part) = (time.floor().to_int_clamped(), time.floor_mod(1.0))
  faces_left = round % 2 == 1
  run = min(part / 0.3, 1.0) - 0.5
  Pose {
    boom: swell(part, 0.28, 0.84).sqrt(),
    stamp: if part < 0.3 { (seconds * 38.0).sin() } else { 0.0 },
    leap: if noise(bird, round) < 0.3 { 46.0 * swell(part, 0.86, 1.0) } else { 0.0 },
    drift: if faces_left { -run } else { run },
    faces_left,
  }
}

// Rises from 0 to 1 and falls again, between `from` and `to`.
fn swell(part: F64, from: F64, to: F64) -> F64 {
  along = (part - from) / (to - from)
  max(4.0 * along * (1.0 - along), 0.0)
}

pub fn cock(pen: Pen, pose: Pose) {
  oval(pen, "rgb(30 20 10 / 0.28)", 0.0, 1.0, 40.0, 6.0)
  pen.translate(0, -pose.leap)
  legs(pen, pose.stamp)
  pen.rotate(0.08 * pose.boom)
  for feather in 0..5 {
    tilt = -0.75 + 0.2 * F64(feather)
    oval(
      pen,
      if feather % 2 == 0 { dark } else { "#46302a" },
      -26.0 + 20.0 * tilt.sin(),
      -40.0 - 20.0 * tilt.cos(),
      5.0,
      17.0,
      tilt: tilt,
    )
  }

  oval(pen, "#faf3e0", -32.0, -40.0, 8.0, 11.0, tilt: -0.5)
  barred(pen, buff, 26.0, -37.0, 18.0, 13.0, -0.2)
  barred(pen, buff, -2.0, -33.0, 33.0, 21.0, 0.1)
  barred(pen, "#ad8352", -8.0, -24.0 - pose.leap * 0.6, 25.0, 11.0, -0.55 + pose.leap / 28.0)
  pinnae(pen, 6.0 * pose.boom)
  head(pen, 45.0, -42.0)
  oval(pen, "#ffb41f", 45.0, -49.0, 6.0, 3.2)
  sac = 4.5 + 9.0 * pose.boom
  oval(pen, "#c7465a", 30.0, -33.0, sac + 1.2, sac + 1.2)
  oval(pen, "#ff9420", 30.3, -32.4, sac, sac)
  oval(pen, "#ffc35a", 32.0, -33.0 - sac * 0.3, sac * 0.45, sac * 0.35)
}

pub fn hen(pen: Pen, nod: F64) {
  oval(pen, "rgb(30 20 10 / 0.28)", 0.0, 1.0, 34.0, 5.0)
  legs(pen, 0.0)
  oval(pen, barring, -31.0, -27.0, 14.0, 5.0, tilt: -0.1)
  barred(pen, buff, 20.0 + nod, -47.0, 9.0, 18.0, 0.3)
  barred(pen, buff, 0.0, -31.0, 29.0, 19.0, -0.25)
  barred(pen, "#ad8352", -6.0, -31.0, 21.0, 10.0, -0.25)
  head(pen, 26.0 + 2.0 * nod, -64.0)
}

fn legs(pen: Pen, stamp: F64) {
  (back, front) = (6.0 * min(stamp, 0.0), -6.0 * max(stamp, 0.0))
  line(pen, "#c8963c", 2.6, [(-4.0, -15.0), (-6.0, back), (1.0, back)])
  line(pen, "#dba748", 2.6, [(6.0, -15.0), (7.0, front), (14.0, front)])
}

// The long neck feathers, which a dancing cock raises like horns.
fn pinnae(pen: Pen, lean: F64) {
  polygon(pen, dark, [(24.0, -46.0), (20.0 + lean, -66.0), (24.0 + lean, -80.0), (32.0, -47.0)])
  polygon(pen, dark, [(29.0, -46.0), (29.0 + lean, -68.0), (36.0 + lean, -83.0), (38.0, -47.0)])
  line(pen, buff, 1.2, [(35.0, -50.0), (34.5 + lean, -74.0)])
}

fn head(pen: Pen, x: F64, y: F64) {
  polygon(pen, "#4b3a2c", [(x + 7.0, y - 3.0), (x + 15.0, y + 2.0), (x + 7.0, y + 3.0)])
  oval(pen, "#9c7548", x, y, 9.5, 8.0)
  oval(pen, "#f1dfb8", x + 2.0, y + 4.0, 7.0, 3.6)
  oval(pen, "#1c120c", x + 2.5, y - 2.0, 1.7, 1.7)
}

// An oval of plumage, with bars across it.
fn barred(pen: Pen, color: Str, x: F64, y: F64, across: F64, down: F64, tilt: F64) {
  oval(pen, color, x, y, across, down, tilt: tilt)
  pen.save()
  pen.translate(x, y)
  pen.rotate(tilt)
  pen.begin_path()
  var along = 3.5 - across
  while along < across - 1.0 {
    reach = (down - 0.8) * (1.0 - (along / across).powi(2)).sqrt()
    pen.move_to(along, -reach)
    pen.bezier_curve_to(along - 5.0, -reach / 3.0, along, reach / 3.0, along - 1.0, reach)
    along += 5.0
  }

  brush.stroke(pen, barring, 1.9)
  pen.restore()
}
