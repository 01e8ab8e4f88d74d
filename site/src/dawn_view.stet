// The canvas that shows a dancing ground from close by.
import browser

import ./booming { ListenButton }
import ./motion
import ./scene/brush
import ./scene/dawn { Morning }
import ./scene/layout

pub view DawnView(morning: Morning) {
  live shown = morning

  fn animate(canvas: HTMLCanvasElement) {
    pen = canvas.get_context("2d") else return
    began = await Window.next_frame()
    var now = began
    loop {
      brush.fit(pen, layout.width, dawn.height)
      dawn.draw(pen, @shown, motion.scene_time((now - began) / 1000.0))
      now = await Window.next_frame()
    }
  }

  <canvas
    class="dawn"
    role="img"
    aria-label="{morning.birds.with_noun("prairie chicken", "prairie chickens")} at sunrise"
    on.mount={await animate(element)}
  ></canvas>
  <ListenButton birds={morning.birds}/>
}
