// The paper's diagram, with the same arrows in words, and the scales behind any one decision.
import browser
import extra/zoomable { Zoomable }
import widgets/tabs
import ../game
import ../picture/chart { Chart }
import ../picture/diagram { draw_diagram }
import ../picture/pen { fitted_pen }
import ../picture/point { point }
import ../rules/grounds { Step }
import ../rules/record { Decision }
import ../words/dialogue { scrap_line }
import ../words/phrases { clock_time }
import ../words/report { because }
import ./scales { Scales }
import ./window_width

// The canvas has this many times the pixels that it needs, so that it stays sharp when zoomed.
const sharpness = 2.0

pub view Inquiry() {
  var step = Step.joined

  <section class="inquiry">
    <tabs.Tabs
      id="diagrams"
      aria-label="Diagrams"
      items={Step.all}
      selected={@step}
      on.select={@step = value}
    >
      view label(tab) { "Who {tab.name} because of whom" }
    </tabs.Tabs>
    <tabs.Panel id="diagrams"><MovesPanel key={@step} step={@step}/></tabs.Panel>
  </section>
}

// Holds the move that has been picked, in the diagram or in the list.
view MovesPanel(step: Step) {
  var chosen: Int? = none
  var is_chosen_from_list = false
  live chart = Chart(game.morning.square, step)

  // With no room beside them, the scales go under whatever was picked, the diagram or a line.
  live are_scales_in_list = window_width.is_narrow and @is_chosen_from_list

  fn pick(move: Int?, is_from_list: Bool) {
    @chosen = move
    @is_chosen_from_list = is_from_list
  }

  if @chart.nodes.is_empty() {
    <p class="aside">"Nobody {step.name} the queue."</p>
    return
  }

  <div class="moves-panel">
    <Diagram
      chart={@chart}
      step={step}
      chosen={@chosen}
      on.pick={pick(value, is_from_list: false)}
    />
    <MoveList
      chart={@chart}
      step={step}
      chosen={@chosen}
      shows_scales={@are_scales_in_list}
      on.pick={pick(value, is_from_list: true)}
    />
    <ScalesColumn move={if @are_scales_in_list { none } else { @chosen }}/>
  </div>
}

view Diagram(chart: Chart, step: Step, chosen: Int?, on.pick: Int?) {
  task paint {
    restart on chosen

    loop {
      await next_draw()
      canvas = document.element("canvas#diagram")
      pen = fitted_pen(canvas, chart.width, chart.height, sharpness: sharpness) else return
      draw_diagram(pen, chart, game.morning.square, step, chosen)
      await Window.wait_for(["resize"])
    }
  }

  <Zoomable label="Diagram" most={4.0}>
    // The list below does the same for a keyboard.
    <div
      role="presentation"
      on.click={on.pick(chart.move_near(point(event.x, event.y) * (chart.width / event.width)))}
    >
      <canvas
        id="diagram"
        role="img"
        aria-label="Who {step.name} because of whom, as the list below also says"
        style.aspect-ratio={chart.width / chart.height}
      ></canvas>
    </div>
  </Zoomable>
}

// A line for each move. Picking the chosen one again picks nothing.
view MoveList(chart: Chart, step: Step, chosen: Int?, shows_scales: Bool, on.pick: Int?) {
  live links = chart.arrows.map(arrow => arrow.influence)

  fn pick_line(move: Int) {
    on.pick(if chosen == move { none } else { move })

    // Each scrolls no further than it must, so where they can't all fit, the later ones win.
    for id in ["move-{move}", "mind", "mind-heading"] { Window.scroll_into_view(id) }
  }

  <ol id="moves">
    for move, decision in game.morning.square.record key move {
      if decision.step != step { continue }
      <li>
        <button
          id="move-{move}"
          class="plain"
          aria-pressed={chosen == move}
          on.click={pick_line(move)}
        >
          "{clock_time(decision.seen_at())} " <b>{decision.who().title}</b>
          " {because(game.morning.square, @links, move)}"
        </button>
        if chosen == move and shows_scales { <Mind decision={decision}/> }
      </li>
    }
  </ol>
}

// The scales behind a move, or else a note on how to read the diagram.
view ScalesColumn(move: Int?) {
  if move is some(at) {
    <Mind decision={game.morning.square.record[at]}/>
  } else {
    <p class="aside mind-to-come">
      "Each arrow is something that was on the scales when the decision was made. The thicker it is, the more it weighed. Pick anyone to see their scales."
    </p>
  }
}

view Mind(decision: Decision) {
  <div id="mind" class="mind">
    <h3 id="mind-heading">"{decision.who().title}, at {clock_time(decision.seen_at())}"</h3>
    <p><i>"“{scrap_line(decision.grounds.scrap)}”"</i></p>
    <Scales grounds={decision.grounds}/>
  </div>
}
