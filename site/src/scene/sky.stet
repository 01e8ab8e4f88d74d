// The sky, and the neighbors' hills that lie round the ranch.
import browser

import ./brush { Pen, oval }
import ./layout { height, horizon, noise, point, width }

pub fn draw(pen: Pen, seconds: F64) {
  brush.gradient(pen, ["#8dbbd6", "#c9dfe0", "#f8ebc9"], 0.0, horizon, width)
  for index in 0..6 { cloud(pen, index, seconds) }

  ridge(pen, "#b4c0b4", horizon - 22.0, 1.0)
  ridge(pen, "#bcc19c", horizon - 8.0, 4.0)
  brush.gradient(pen, ["#bcc19c", "#d3c899", "#c2b283"], horizon + 10.0, height, width)
}

fn cloud(pen: Pen, index: Int, seconds: F64) {
  x = (F64(index) * 215.0 + seconds * (2.0 + 3.0 * noise(index, 1))).floor_mod(width + 200.0)
    - 100.0
  brush.placed(
    pen,
    point(x, 22.0 + 44.0 * noise(index, 2)),
    0.6 + 0.7 * noise(index, 3),
    false,
    () => {
      oval(pen, "#f6f6ee", 0.0, 0.0, 52.0, 6.0)
      oval(pen, "#f6f6ee", -14.0, -6.0, 22.0, 9.0)
      oval(pen, "#f6f6ee", 13.0, -5.0, 18.0, 7.0)
    },
  )
}

// The Flint Hills have flat tops, so the crests of the waves are cut off.
pub fn ridge(pen: Pen, color: Str, level: F64, phase: F64) {
  pen.fill_style = color
  pen.begin_path()
  pen.move_to(0, level + 60.0)
  for step in 0..=50 {
    x = F64(step) * width / 50.0
    wave = (x / 130.0 + phase).sin() + 0.5 * (x / 57.0 + phase * 2.0).sin()
    pen.line_to(x, level - 9.0 * min(wave, 0.8))
  }

  pen.line_to(width, level + 60.0)
  pen.fill()
}
