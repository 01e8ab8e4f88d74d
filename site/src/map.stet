// The canvas that shows the ranch.
import browser

import ./rules/land { first_spring }
import ./scene/brush
import ./scene/land_layer { LandLayer }
import ./scene/layout
import ./scene/sky

fn animate(canvas: HTMLCanvasElement) {
  pen = canvas.get_context("2d") else return
  var layer = LandLayer()
  loop {
    seconds = await Window.next_frame() / 1000.0
    brush.fit(pen, layout.width, layout.height)
    sky.draw(pen, seconds)
    layer.draw(pen, first_spring, seconds)
  }
}

pub view RanchMap() {
  <canvas id="map" role="img" aria-label="The ranch" on.mount={await animate(element)}></canvas>
}
