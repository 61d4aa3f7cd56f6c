// The canvas that shows the square.
import browser
import ../game
import ../picture/pen { fitted_pen }
import ../picture/point { point }
import ../picture/scene { Scene }
import ../picture/street
import ../rules/cast { Who }

pub view Stage() {
  var scene = Scene(game.morning)
  var hovered: Who? = none

  fn animate(canvas: HTMLCanvasElement) {
    var last_frame = await Window.next_frame()
    loop {
      now = await Window.next_frame()
      is_still = Window.matches_media("(prefers-reduced-motion: reduce)")
      @scene.follow(game.morning, (now - last_frame) / 1000.0, is_still)
      last_frame = now
      pen = fitted_pen(canvas, street.width, street.height) else return
      @scene.draw(pen, game.morning, game.chosen, @hovered)
    }
  }

  fn person_under(event: PointerEvent) -> Who? {
    @scene.crowd.person_near(point(event.x, event.y) * (street.width / event.width))
  }

  // The roster does the same for a keyboard.
  <div class="stage">
    <div
      role="presentation"
      class.is-over-someone={@hovered is not none}
      on.pointermove={if not event.touch { @hovered = person_under(event) }}
      on.pointerleave={@hovered = none}
      on.click={game.choose(person_under(event))}
    >
      <canvas
        id="square"
        role="img"
        aria-label="The square, with {game.morning.square.queue.people.size} in the queue outside the bank"
        on.mount={await animate(element)}
      ></canvas>
    </div>
  </div>
}
