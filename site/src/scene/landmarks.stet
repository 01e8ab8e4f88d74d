// The things that stand still on the ranch. Each is drawn with its foot at the origin.
import ./brush { Pen, box, line, oval, polygon }

const shadow = "rgb(30 25 10 / 0.25)"

pub fn cedar(pen: Pen) {
  oval(pen, shadow, 4.0, 0.0, 13.0, 4.0)
  box(pen, "#4a3323", -1.5, -6.0, 3.0, 6.0)
  for tier in 0..3 {
    (base, reach) = (-4.0 - 8.0 * F64(tier), 12.0 - 2.8 * F64(tier))
    polygon(pen, "#1f4234", [(-reach, base), (reach, base), (0.0, base - 17.0)])
    polygon(pen, "#346048", [(-reach, base), (-1.0, base), (0.0, base - 17.0)])
  }
}

pub fn boulder(pen: Pen) {
  oval(pen, shadow, 3.0, 1.0, 13.0, 3.5)
  polygon(pen, "#97907f", [(-11.0, 0.0), (-9.0, -8.0), (8.0, -9.0), (12.0, 0.0), (0.0, 2.0)])
  polygon(pen, "#e6e0cf", [(-9.0, -8.0), (-3.0, -12.0), (8.0, -9.0), (2.0, -5.0)])
}

pub fn homestead(pen: Pen) {
  oval(pen, shadow, 2.0, 8.0, 34.0, 6.0)
  polygon(pen, "#a8352a", [
    (-28.0, 8.0), (-28.0, -12.0), (-23.0, -22.0), (-13.0, -28.0), (-3.0, -22.0), (2.0, -12.0),
    (2.0, 8.0),
  ])
  line(pen, "#f7f0de", 2.0, [
    (-29.0, -11.0), (-23.0, -22.0), (-13.0, -28.0), (-3.0, -22.0), (3.0, -11.0),
  ])
  line(pen, "#f7f0de", 1.2, [(-19.0, 7.0), (-19.0, -6.0), (-7.0, 7.0), (-7.0, -6.0), (-19.0, 7.0)])
  box(pen, "#f7f0de", 8.0, -5.0, 22.0, 14.0)
  polygon(pen, "#4d5560", [(5.0, -4.0), (11.0, -14.0), (27.0, -14.0), (33.0, -4.0)])
  box(pen, "#4d5560", 12.0, 0.0, 4.0, 9.0)
  box(pen, "#e9b949", 21.0, -1.0, 5.0, 5.0)
}

pub fn blind(pen: Pen) {
  oval(pen, shadow, 3.0, 0.0, 19.0, 4.0)
  box(pen, "#e3d2ab", -14.0, -17.0, 28.0, 17.0)
  line(pen, "#7d5a35", 1.2, [(-14.0, -17.0), (-14.0, 0.0), (14.0, 0.0), (14.0, -17.0)])
  box(pen, "#241a12", -10.0, -13.0, 20.0, 5.0)
  polygon(pen, "#3f5a66", [(-18.0, -16.0), (-14.0, -24.0), (14.0, -24.0), (18.0, -16.0)])
}
