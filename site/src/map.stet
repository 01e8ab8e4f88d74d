// The canvas that shows the ranch, and takes the player's clicks.
import browser

import ./game
import ./hill_cards { Swatch }
import ./motion
import ./rules/grid { Place }
import ./rules/habitat
import ./rules/herd
import ./rules/plan { job_at }
import ./scene/brush { Pen }
import ./scene/hills
import ./scene/land_layer { LandLayer }
import ./scene/layout { Point }
import ./scene/marks
import ./scene/planning
import ./scene/playback
import ./scene/sky
import ./story
import ./words

var cursor: Place? = none

// A finger leaves the cursor where it tapped, and a fire shown there would look like a planned one.
var was_tapped = false

live land = if game.phase is :watching(act) {
  story.land_during(game.shown, act)
} else if game.is_looking_ahead {
  game.forecast.after.land
} else {
  game.now.land
}

live preview = if game.is_looking_ahead {
  planning.next_spring(game.forecast)
} else {
  planning.preview(game.forecast)
}

live reached = herd.reach(if game.is_looking_ahead { @land } else { game.forecast.spring })
live suggested: Place? = if game.advice is :clear_a_stand(stand) { stand.place } else { none }
live wind_from = game.now.weather().wind_from
live fire_at_cursor = @cursor.map(place => game.now.fires([job_at(game.tool, place)]))

fn animate(canvas: HTMLCanvasElement) {
  pen = canvas.get_context("2d") else return
  var layer = LandLayer()

  // Next spring's land keeps up with the plan and the rain, so it doesn't fade.
  var layer_ahead = LandLayer(fade_seconds: 0.0)
  var phase = game.phase, phase_began = 0.0
  loop {
    seconds = await Window.next_frame() / 1000.0
    if game.phase != phase { (phase, phase_began) = (game.phase, seconds) }

    brush.fit(pen, layout.width, layout.height)
    sky.draw(pen, motion.scene_time(seconds))
    edit showing = if game.is_looking_ahead { layer_ahead } else { layer }
    showing.draw(pen, @land, seconds)
    if phase is :watching(act) {
      progress = (seconds - phase_began) * 1000.0 / F64(story.duration(act).ms())
      playback.draw(pen, game.shown, act, min(progress, 1.0), seconds)
    } else {
      draw_plan(pen, motion.scene_time(seconds))
    }
  }
}

fn draw_plan(pen: Pen, seconds: F64) {
  if not @was_tapped and @fire_at_cursor is some(fires) { marks.possible_burn(pen, fires) }
  @preview.draw(pen, @suggested, seconds)
  if @cursor is some(place) { marks.cursor(pen, place) }
  marks.wind(pen, @wind_from, game.is_looking_ahead, seconds)
}

fn spot_under(event: PointerEvent) -> Point {
  layout.point(event.x, event.y) * (layout.width / event.width)
}

// A hill's name hangs over its rim. For a blind it stands for the hill, and other tools go through.
fn click(event: PointerEvent) {
  spot = spot_under(event)
  pen = document.element("canvas#map").get_context("2d") else return
  named = if game.tool == :blind { hills.named_at(pen, spot) } else { none }
  if (named?.crown else layout.place_at(spot)) is some(place) { game.use_tool(place) }
}

fn point(event: PointerEvent) {
  @cursor = layout.place_at(spot_under(event))
  @was_tapped = event.touch
}

fn move_cursor(across: Int, down: Int) {
  from = @cursor else grid.at(grid.columns / 2, grid.rows / 2)
  column = (grid.column_of(from) + across).clamp(0, grid.columns - 1)
  @cursor = grid.at(column, (grid.row_of(from) + down).clamp(0, grid.rows - 1))
  @was_tapped = false
}

fn press(event: KeyEvent) {
  match event.key {
    "ArrowLeft" => move_cursor(-1, 0)
    "ArrowRight" => move_cursor(1, 0)
    "ArrowUp" => move_cursor(0, -1)
    "ArrowDown" => move_cursor(0, 1)
    "Enter" | " " => if @cursor is some(place) { game.use_tool(place) }
    else => return
  }

  event.prevent_default()
}

pub view RanchMap() {
  <div
    id="ranch"
    role="application"
    tabindex="0"
    aria-label="The ranch. The arrow keys choose a patch, and Enter uses the tool on it."
    on.keydown={press(event)}
    on.blur={@cursor = none}
  >
    <canvas
      id="map"
      role="presentation"
      on.mount={await animate(element)}
      on.pointerenter={point(event)}
      on.pointermove={point(event)}
      on.pointerleave={if not event.touch { @cursor = none }}
      on.click={click(event)}
    ></canvas>
  </div>
  if game.is_looking_ahead { <ForecastLabel/> }
  <p class="caption" role="status">
    if game.is_planning and @cursor is some(place) {
      "{words.patch(@land[place], @reached[place])}"
    } else {
      <Legend/>
    }
  </p>
}

view ForecastLabel() {
  live hens = game.forecast.after.hens().with_noun("hen", "hens")
  live nests = @preview.nests.size.with_noun("nest", "nests")
  live covered = habitat.count_with_chick_cover(@preview.nests)

  <p class="forecast-label" role="status">
    <b>"Forecast for next spring, {words.assuming(game.forecast.rain)}"</b>
    <span>"{@hens} and {@nests}, {@covered} with chick cover"</span>
  </p>
}

view Legend() {
  <span><Swatch cover={:short}/>"Short grass to dance on"</span>
  <span><Swatch cover={:tall}/>"Tall grass to nest in"</span>
  <span><Swatch cover={:medium}/>"Medium grass for chicks"</span>
}
