import browser
import ./picture/pen { fitted_pen }
import ./picture/scene { draw_scene }
import ./picture/street

view Page() {
  <main>
    <h1>"What Is Everyone Waiting For"</h1>
    <canvas id="square" role="img" aria-label="The square" on.mount={await paint(element)}></canvas>
  </main>
}

fn paint(canvas: HTMLCanvasElement) {
  loop {
    now = await Window.next_frame()
    pen = fitted_pen(canvas, street.width, street.height) else return
    draw_scene(pen, now / 1000.0)
  }
}
