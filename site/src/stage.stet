// The canvas that shows the square.
import browser
import ./game
import ./picture/crowd { Crowd }
import ./picture/pen { fitted_pen }
import ./picture/scene { draw_scene }
import ./picture/street

pub view Stage() {
  var crowd = Crowd(game.morning)

  fn animate(canvas: HTMLCanvasElement) {
    var last_frame = await Window.next_frame()
    loop {
      now = await Window.next_frame()
      @crowd.follow(game.morning, (now - last_frame) / 1000.0)
      last_frame = now
      pen = fitted_pen(canvas, street.width, street.height) else return
      draw_scene(pen, game.morning, @crowd, now / 1000.0)
    }
  }

  <canvas id="square" role="img" aria-label="The square" on.mount={await animate(element)}></canvas>
}
