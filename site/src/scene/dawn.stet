// A dancing ground at sunrise, seen from close by, with every bird that's counted there.
import browser

import ./brush { Pen, oval, placed }
import ./chicken
import ./landmarks
import ./layout { Point, noise, point, width }
import ./sky

pub const height = 400.0
const horizon = 150.0

pub data Morning { birds: Size, has_dancing_ground: Bool = true, has_blind: Bool = false }

pub fn draw(pen: Pen, morning: Morning, seconds: F64) {
  sunrise(pen, seconds)
  if morning.has_blind { blind(pen) }
  length = if morning.has_dancing_ground { 9.0 } else { 70.0 }
  grass(pen, "#5f5a2c", 1, length, seconds)
  grass(pen, "#dcae5e", 2, length, seconds)
  for bird in gathering(morning.birds) { bird.draw(pen, seconds) }
}

fn sunrise(pen: Pen, seconds: F64) {
  brush.gradient(pen, ["#454a80", "#a8708f", "#f39c6c", "#ffd68c"], 0.0, horizon, width)
  sun = point(700.0, horizon - 54.0 + 24.0 / (1.0 + seconds / 5.0))
  brush.glow(pen, "255 228 160", 0.85, sun, 230.0)
  oval(pen, "#fff6d6", sun.x, sun.y, 25.0, 25.0)
  for streak in 0..7 {
    x = (width * noise(streak, 4) + 3.0 * seconds).floor_mod(width + 300.0) - 150.0
    oval(pen, "rgb(255 200 170 / 0.35)", x, 22.0 + 11.0 * F64(streak), 130.0, 3.0)
  }

  sky.ridge(pen, "#b98582", horizon - 20.0, 2.0)
  sky.ridge(pen, "#8d6a68", horizon - 6.0, 5.5)
  brush.gradient(
    pen,
    ["#8d6a68", "#bd9658", "#a08f4a", "#7f7c3e", "#5d6232"],
    horizon + 8.0,
    height,
    width,
  )
  brush.glow(pen, "255 205 120", 0.3, point(sun.x, horizon + 20.0), 360.0)
}

fn blind(pen: Pen) {
  placed(pen, point(130.0, horizon + 30.0), 3.0, false, () => {
    landmarks.blind(pen)
    for lens in [-7.0, -5.0, -1.0, 1.0, 5.0, 7.0] { oval(pen, "#ffd9a0", lens, -10.5, 0.8, 0.8) }
  })
}

fn grass(pen: Pen, color: Str, seed: Int, length: F64, seconds: F64) {
  pen.begin_path()
  for tuft in 0..260 {
    nearness = noise(tuft, seed)
    (x, y) = (width * noise(seed + 9, tuft), horizon + 26.0 + (height - horizon) * nearness)
    rise = length * (0.3 + nearness)
    sway = 0.12 * (seconds * 1.4 + x / 90.0).sin()
    for splay in [-0.4, 0.0, 0.35] {
      pen.move_to(x, y)
      pen.quadratic_curve_to(x, y - rise * 0.6, x + rise * (splay + sway), y - rise)
    }
  }

  brush.stroke(pen, color, 1.1)
}

data Bird { number: Int, at: Point }

// The birds spiral out from the middle of the ground, and are listed from the back.
fn gathering(count: Size) -> List<Bird> {
  birds = List.filled_by(count, number => {
    (angle, radius) = (F64(number) * 2.4, (F64(number) / F64(max(count, 9))).sqrt())
    Bird {
      number,
      at: point(width / 2.0 + 440.0 * radius * angle.cos(), 292.0 + 96.0 * radius * angle.sin()),
    }
  })

  birds.sorted_by(bird => bird.at.y.to_int_clamped())
}

fn Bird.draw(self, pen: Pen, seconds: F64) {
  size = 0.25 + (@at.y - horizon) / 270.0
  if @number % 2 == 0 {
    pose = chicken.dance(@number, seconds)
    at = @at + point(50.0 * size * pose.drift, 0.0)
    placed(pen, at, size, pose.faces_left, () => chicken.cock(pen, pose))
  } else {
    nod = (seconds * 2.0 + F64(@number)).sin()
    placed(pen, @at, size * 0.9, @at.x > width / 2.0, () => chicken.hen(pen, nod))
  }
}

test "every bird that's counted stands in the picture" (count: u8) {
  expect gathering(count).count(bird => 0.0 < bird.at.x < width and horizon < bird.at.y < height)
    == count
}
