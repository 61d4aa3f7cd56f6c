// Draws the paper's diagram. Every arrow comes from the Chart, and so from a real influence.
import browser
import ../rules/cast { Who }
import ../rules/evidence { Scrap, Weight, Word }
import ../rules/grounds { Grounds, Step }
import ../rules/record { Decision, Speech }
import ../rules/square { Square }
import ../words/lines { subject }
import ../words/phrases { clock_time }
import ../words/reasons { word_label }
import ../words/roles { role_for }
import ./chart { Arrow, Chart, node_radius }
import ./figure { draw_portrait }
import ./looks { look_of }
import ./pen { Pen, box, green, lettering, line, placed, red, shape, width_of }
import ./point { Point }

const newsprint = "#f5eedb"
const faint = 0.16

// If a move is `chosen`, all that didn't lead to it fades.
pub fn draw_diagram(pen: Pen, chart: Chart, square: Square, step: Step, chosen: Int?) {
  lit = chosen.map(move => chart.lineage(move)) else Set.of(chart.nodes.keys())
  color = if step == :joined { red } else { green }
  for arrow in chart.arrows {
    opacity = if lit.has(:move(arrow.influence.move)) { 1.0 } else { faint }
    placed(
      pen,
      Point {},
      () => draw_arrow(pen, arrow, thickness(arrow, square), color),
      opacity: opacity,
    )
  }

  for node, at in chart.nodes {
    placed(pen, at, opacity: if lit.has(node) { 1.0 } else { 2.0 * faint }, () => match node {
      :move(move) => draw_move(pen, square.record[move])
      :speech(speech) => draw_speech(pen, square.speeches[speech], square)
      :word(word) => draw_word(pen, word)
    })
  }
}

// The more it weighed, the thicker it is.
fn thickness(arrow: Arrow, square: Square) -> F64 {
  grounds = square.record[arrow.influence.move].grounds
  weight = match arrow.influence.cause {
    :word(word) => grounds.weight_of(word)
    :move(move) => weight_of_seeing(square.record[move].who(), grounds)
    :speech(speech) => weight_of_seeing(square.speeches[speech].who, grounds)
  }

  0.7 + 1.1 * F64(min(weight.abs(), 5))
}

fn weight_of_seeing(who: Who, grounds: Grounds) -> Weight {
  grounds.sightings.first_where(seen => seen.who == who)?.weight()
    else panic("an influence was among the grounds")
}

// It runs level through each column, and only bends in the gaps between them.
fn draw_arrow(pen: Pen, arrow: Arrow, thickness: F64, color: Str) {
  route = arrow.route
  level = node_radius + 12.0
  var path = "M{route[0].x + node_radius} {route[0].y}"
  for i in 1..route.size {
    (from, to) = (route[i - 1], route[i])
    middle = (from.x + to.x) / 2.0
    path.add(" H{from.x + level} C{middle} {from.y} {middle} {to.y} {to.x - level} {to.y}")
  }

  line(pen, path, color: color, width: thickness)
  tip = route[route.size - 1]
  shape(pen, "M{tip.x - node_radius - 1.0} {tip.y} l-12 -7 v14 Z", color, edge: 0.0)
}

fn draw_move(pen: Pen, decision: Decision) {
  (who, scrap) = (decision.who(), decision.grounds.scrap)
  draw_portrait(pen, look_of(who), role_for(scrap).color, is_worried: decision.step == Step.joined)
  detail = if decision.step == Step.joined { motive(scrap) } else { none }
  draw_caption(pen, who.title, detail else clock_time(decision.seen_at()))
}

fn motive(scrap: Scrap) -> Text? {
  match scrap {
    :ticket => "wanted the bus"
    :scare(rumour) => "saw {subject(rumour)}"
    :hunch(_) | :explanation(_) => none
  }
}

fn draw_speech(pen: Pen, speech: Speech, square: Square) {
  draw_portrait(pen, look_of(speech.who), role_for(square.parts[speech.who].scrap).color)
  draw_caption(pen, speech.who.title, "speaking up, {clock_time(speech.minute)}")
}

fn draw_word(pen: Pen, word: Word) {
  draw_portrait(pen, looks.clerk, "white")
  draw_caption(pen, "You", word_label(word).lower_ascii())
}

fn draw_caption(pen: Pen, name: Str, detail: Str) {
  across = width_of(pen, name, 13.5) + 4.0
  box(pen, -across / 2.0, node_radius + 3.0, across, 15.0, newsprint, edge: 0.0)
  lettering(pen, name, 0.0, node_radius + 11.0, 13.5)
  lettering(pen, detail, 0.0, node_radius + 25.0, 12.0, style: "italic")
}
