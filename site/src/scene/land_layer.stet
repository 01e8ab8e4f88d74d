// The land has too many blades of grass to paint in every frame. So it's painted out of sight
// whenever it changes, and the new painting fades in over the old one.
import browser

import ../rules/land { Land }
import ./brush { Pen }
import ./layout { height, width }
import ./terrain

pub type LandLayer {
  older: HTMLCanvasElement,
  newer: HTMLCanvasElement,
  fade_seconds: F64,
  painted: Land? = none,
  fade_ends: F64 = 0.0,
}

pub fn LandLayer.new(fade_seconds: F64 = 0.45) -> LandLayer {
  LandLayer { older: hidden_canvas(), newer: hidden_canvas(), fade_seconds }
}

// A reset of the browser's graphics wipes a canvas. Shrinking it then has `draw` paint it again.
fn hidden_canvas() -> HTMLCanvasElement {
  canvas = document.create_element("canvas")
  canvas.on_contextrestored(_ => canvas.width = 1)
  canvas
}

pub fn LandLayer.draw(edit self, pen: Pen, land: Land, seconds: F64) {
  if @painted is some(painted) and painted != land {
    (@older, @newer) = (@newer, @older)
    @fade_ends = seconds + @fade_seconds
    @paint(land, pen.canvas)
  } else if @painted is none or @newer.width != pen.canvas.width {
    @paint(land, pen.canvas)
  }

  if seconds < @fade_ends {
    pen.draw_image(@older, 0, 0, width, height)
    pen.global_alpha = max(1.0 - (@fade_ends - seconds) / @fade_seconds, 0.0)
  }

  pen.draw_image(@newer, 0, 0, width, height)
  pen.global_alpha = 1
}

fn LandLayer.paint(edit self, land: Land, screen: HTMLCanvasElement) {
  @newer.width = screen.width
  @newer.height = screen.height
  pen = @newer.get_context("2d") else return
  pen.scale(F64(screen.width) / width, F64(screen.height) / height)
  terrain.draw(pen, land)
  @painted = land
}
