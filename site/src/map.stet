// The canvas that shows the ranch, and takes the player's clicks.
import browser

import ./game
import ./rules/grid { Place }
import ./rules/plan { job_at }
import ./scene/brush { Pen }
import ./scene/land_layer { LandLayer }
import ./scene/layout
import ./scene/marks
import ./scene/planning
import ./scene/sky

var cursor: Place? = none

live preview = planning.preview(game.forecast)
live wind_from = game.now.weather().wind_from
live fire_at_cursor = @cursor.map(place => game.now.fires([job_at(game.tool, place)]))

fn animate(canvas: HTMLCanvasElement) {
  pen = canvas.get_context("2d") else return
  var layer = LandLayer()
  loop {
    seconds = await Window.next_frame() / 1000.0
    brush.fit(pen, layout.width, layout.height)
    sky.draw(pen, seconds)
    layer.draw(pen, game.now.land, seconds)
    draw_plan(pen, seconds)
  }
}

fn draw_plan(pen: Pen, seconds: F64) {
  if @fire_at_cursor is some(fires) { marks.possible_burn(pen, fires) }
  @preview.draw(pen, seconds)
  if @cursor is some(place) { marks.cursor(pen, place) }
  marks.wind(pen, @wind_from, seconds)
}

fn place_under(event: PointerEvent) -> Place? {
  layout.place_at(layout.point(event.x, event.y) * (layout.width / event.width))
}

pub view RanchMap() {
  <canvas
    id="map"
    role="img"
    aria-label="The ranch"
    on.mount={await animate(element)}
    on.pointermove={@cursor = place_under(event)}
    on.pointerleave={@cursor = none}
    on.click={if place_under(event) is some(place) { game.use_tool(place) }}
  ></canvas>
}
