// The canvas that shows the square.
import browser
import ../game
import ../picture/crowd { Crowd }
import ../picture/pen { fitted_pen }
import ../picture/point { point }
import ../picture/scene { draw_scene }
import ../picture/street
import ../rules/cast { Who }

pub view Stage() {
  var crowd = Crowd(game.morning)
  var hovered: Who? = none

  fn animate(canvas: HTMLCanvasElement) {
    var last_frame = await Window.next_frame()
    loop {
      now = await Window.next_frame()
      @crowd.follow(game.morning, (now - last_frame) / 1000.0)
      last_frame = now
      pen = fitted_pen(canvas, street.width, street.height) else return
      draw_scene(pen, game.morning, @crowd, now / 1000.0)
    }
  }

  fn person_under(event: PointerEvent) -> Who? {
    @crowd.person_near(point(event.x, event.y) * (street.width / event.width))
  }

  <canvas
    id="square"
    role="img"
    aria-label="The square, with {game.morning.square.queue.people.size} in the queue outside the bank"
    class.is-over-someone={@hovered is not none}
    on.mount={await animate(element)}
    on.pointermove={@hovered = person_under(event)}
    on.pointerleave={@hovered = none}
    on.click={game.choose(person_under(event))}
  ></canvas>
}
