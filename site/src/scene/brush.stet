// The few shapes that every picture is made of.
import browser
import math { tau }

import ./layout { Point, corners }

pub type Pen = CanvasRenderingContext2D

pub fn oval(pen: Pen, color: Str, x: F64, y: F64, across: F64, down: F64, tilt: F64 = 0.0) {
  pen.fill_style = color
  pen.begin_path()
  pen.ellipse(x, y, across, down, tilt, 0, tau)
  pen.fill()
}

pub fn box(pen: Pen, color: Str, x: F64, y: F64, width: F64, height: F64) {
  pen.fill_style = color
  pen.fill_rect(x, y, width, height)
}

pub fn polygon(pen: Pen, color: Str, points: [(F64, F64)]) {
  pen.fill_style = color
  trace_points(pen, points)
  pen.fill()
}

pub fn line(pen: Pen, color: Str, width: F64, points: [(F64, F64)]) {
  trace_points(pen, points)
  stroke(pen, color, width)
}

pub fn stroke(pen: Pen, color: Str, width: F64) {
  pen.stroke_style = color
  pen.line_width = width
  pen.line_cap = :round
  pen.line_join = :round
  pen.stroke()
}

fn trace_points(pen: Pen, points: [(F64, F64)]) {
  pen.begin_path()
  for (x, y) in points { pen.line_to(x, y) }
}

pub fn trace_hexagon(pen: Pen, center: Point, size: F64 = 1.0) {
  pen.move_to(center.x + corners[0].x * size, center.y + corners[0].y * size)
  for corner in corners {
    pen.line_to(center.x + corner.x * size, center.y + corner.y * size)
  }

  pen.close_path()
}

pub fn hexagon(pen: Pen, color: Str, center: Point, size: F64 = 1.0) {
  pen.fill_style = color
  pen.begin_path()
  trace_hexagon(pen, center, size: size)
  pen.fill()
}

// Fills a band of the picture with colors that blend evenly from top to bottom.
pub fn gradient(pen: Pen, colors: [Str], top: F64, bottom: F64, width: F64) {
  blend = pen.create_linear_gradient(0, top, 0, bottom)
  for index, color in colors {
    blend.add_color_stop(F64(index) / F64(colors.size - 1), color)
  }

  pen.fill_style = blend
  pen.fill_rect(0, top, width, bottom - top)
}

// A soft disc that fades to nothing. `rgb` is written as in "255 200 0".
pub fn glow(pen: Pen, rgb: Str, opacity: F64, at: Point, radius: F64) {
  blend = pen.create_radial_gradient(at.x, at.y, 0, at.x, at.y, radius)
  blend.add_color_stop(0, "rgb({rgb} / {opacity})")
  blend.add_color_stop(1, "rgb({rgb} / 0)")
  pen.fill_style = blend
  pen.fill_rect(at.x - radius, at.y - radius, radius * 2.0, radius * 2.0)
}

// Figures are drawn at the origin, facing right. This puts one in its place.
pub fn placed(pen: Pen, at: Point, size: F64, faces_left: Bool, draw: fn()) {
  pen.save()
  pen.translate(at.x, at.y)
  pen.scale(if faces_left { -size } else { size }, size)
  draw()
  pen.restore()
}

// Matches a canvas to the screen's pixels, and scales its pen to a picture of this size.
pub fn fit(pen: Pen, width: F64, height: F64) {
  canvas = pen.canvas
  pixels =
    (F64(canvas.client_width) * window.device_pixel_ratio).to_int_clamped(low: 100, high: 2400)
  if canvas.width != pixels {
    canvas.width = pixels
    canvas.height = (F64(pixels) * height / width).ceil().to_int_clamped()
  }

  pen.reset_transform()
  pen.scale(F64(pixels) / width, F64(canvas.height) / height)
}
