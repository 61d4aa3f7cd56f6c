import ../rules/days { Address }
import ../rules/plays { Turn, played_until_noon }

fn played(address: Address, turns: [Turn]) -> Square { played_until_noon(address, turns).square }

fn names(square: Square, nodes: [Cause]) -> List<Str> {
  nodes
    .filter_map(node => if node is :move(move) { square.record[move].who().name } else { none })
    .sorted()
}

test "every arrow runs rightward from its cause to its move, and through nobody else" (
  address: Address,
  turns: List<Turn>,
  step: Step,
) {
  chart = Chart(played(address, turns), step)
  for arrow in chart.arrows {
    route = arrow.route
    expect route.first() == chart.nodes[arrow.influence.cause]
    expect route.last() == chart.nodes[:move(arrow.influence.move)]
    for i in 1..route.size {
      expect route[i].x - route[i - 1].x >= narrowest_column - 0.01
    }

    for lane in route[1..route.size - 1] {
      expect chart.nodes.all((_, at) => at.distance_to(lane) > node_radius + 10.0)
    }
  }
}

test "each move has one place, inside the picture and clear of the others" (
  address: Address,
  turns: List<Turn>,
  step: Step,
) {
  square = played(address, turns)
  chart = Chart(square, step)
  expect names(square, chart.nodes.keys()).size
    == square.record.count(decision => decision.step == step)
  for node, at in chart.nodes {
    expect margin - 0.01 <= at.x <= chart.width - margin + 0.01
    expect node_radius < at.y < chart.height - 60.0
    expect chart.nodes.all((other, there) => other == node or there.distance_to(at) > 90.0)
  }
}

test "a lineage goes back to the start, and leaves out the side branches" {
  square = played(:day(1), [])
  lark = square.record.find_where(decision => decision.who() == :lark and decision.step == :joined)
  lineage = Chart(square, :joined).lineage(lark else panic("Miss Lark joins on Monday"))
  expect names(square, lineage.keys()) == ["lark", "maud", "plum", "posy", "wren"]
}

test "a click on a face, or on either line of its caption, finds that move" (
  address: Address,
  turns: List<Turn>,
  step: Step,
) {
  chart = Chart(played(address, turns), step)
  face = [point(0.0, -25.0), point(-25.0, 0.0), point(25.0, 0.0)]
  caption = [point(-44.0, 37.0), point(44.0, 37.0), point(-55.0, 51.0), point(0.0, 57.0)]
  for node, at in chart.nodes {
    expected = if node is :move(move) { some(move) } else { none }
    expect face.all(spot => chart.move_near(at + spot) == expected)
    expect caption.all(spot => chart.move_near(at + spot) == expected)
    expect chart.move_near(point(at.x, chart.height)) is none
  }
}
