// Lays out the paper's diagram. Each move stands one column to the right of its latest cause. An
// arrow that has to cross a column gets a lane of its own there, so that it never runs through
// someone who had nothing to do with it.
import ../rules/grounds { Step }
import ../rules/influence { Cause, Influence, influences }
import ../rules/square { Square }
import ./point { Point, point }

pub const node_radius = 26.0

// A node's name hangs below it, so it needs more room there than above.
const room_above = 34.0
const room_below = 58.0

const lane_room = 14.0
const margin = 70.0
const least_width = 860.0
const narrowest_column = 116.0
const widest_column = 200.0

// `route` has a point in each column, from the middle of the cause to the middle of the move.
pub data Arrow { influence: Influence, route: List<Point> }

pub data Chart { width: F64, height: F64, nodes: Map<Cause, Point>, arrows: List<Arrow> }

// In the node's own column this is the node, and in later ones it's the lane for its arrows.
type Slot = (Cause, Int)

type Graph { links: List<Influence>, columns: Map<Cause, Int> }

pub fn Chart.new(square: Square, step: Step) -> Chart {
  claim result.arrows.map(arrow => arrow.influence) == influences(square, step)

  graph = Graph(square, step)
  heights = graph.arrange()
  (top, bottom) = (heights.values().min() else 0.0, heights.values().max() else 0.0)
  gaps = F64(graph.last_column())
  width = max(least_width, gaps * narrowest_column + 2.0 * margin)
  spacing = min(widest_column, (width - 2.0 * margin) / max(gaps, 1.0))
  left = (width - gaps * spacing) / 2.0

  var places = Map<Slot, Point>()
  for slot, y in heights {
    places[slot] = point(left + F64(slot.1) * spacing, y - top + 42.0)
  }

  nodes = Map.of(graph.columns.keys(), node => (node, places[(node, graph.columns[node])]))
  arrows = graph.links.map(influence => Arrow {
    influence,
    route: graph.slots_along(influence).map(slot => places[slot]),
  })

  Chart { width, height: bottom - top + 112.0, nodes, arrows }
}

// The move whose face or caption is at `spot`.
pub fn Chart.move_near(self, spot: Point) -> Int? {
  for node, at in @nodes {
    :move(move) = node else continue
    is_in_column = (spot.x - at.x).abs() < narrowest_column / 2.0
    if is_in_column and at.y - room_above <= spot.y < at.y + room_below { return move }
  }

  none
}

// The move, and everything that led to it however indirectly.
pub fn Chart.lineage(self, move: Int) -> Set<Cause> {
  var found = Set.of([Cause.move(move)])
  for arrow in reverse @arrows {
    if found.has(:move(arrow.influence.move)) { found.add(arrow.influence.cause) }
  }

  found
}

fn Graph.new(square: Square, step: Step) -> Graph {
  links = influences(square, step)
  var columns = Map<Cause, Int>()
  for link in links {
    if link.cause is :word(_) | :speech(_) { columns[link.cause] = 0 }
  }

  for move, decision in square.record {
    if decision.step != step { continue }
    after_causes = links.filter(link => link.move == move).map(link => columns[link.cause] + 1)
    columns[:move(move)] = after_causes.max() else 0
  }

  Graph { links, columns }
}

fn Graph.last_column(self) -> Int { @columns.values().max() else 0 }

fn Graph.slots_along(self, link: Influence) -> List<Slot> {
  (from, to) = (@columns[link.cause], @columns[:move(link.move)])
  var slots = List.filled_by(to - from, i => (link.cause, from + i))
  slots.push((:move(link.move), to))
  slots
}

// Gives each slot a height, by sweeping to and fro and drawing each toward its neighbours.
fn Graph.arrange(self) -> Map<Slot, F64> {
  var heights = Map<Slot, F64>(), neighbours = Map<Slot, Set<Slot>>()
  for node, column in @columns { heights[(node, column)] = 0.0 }
  for link in @links {
    slots = @slots_along(link)
    for i in 1..slots.size {
      heights[slots[i]] = 0.0
      neighbours.get_or_insert(slots[i], Set()).add(slots[i - 1])
      neighbours.get_or_insert(slots[i - 1], Set()).add(slots[i])
    }
  }

  for _ in 0..3 {
    for column in reverse 0..=@last_column() {
      @settle(column, column + 1, neighbours, edit heights)
    }

    for column in 0..=@last_column() { @settle(column, column - 1, neighbours, edit heights) }
  }

  heights
}

// Puts each slot of a column level with its neighbours in the `guide` column, as far as there's
// room.
fn Graph.settle(
  self,
  column: Int,
  guide: Int,
  neighbours: Map<Slot, Set<Slot>>,
  edit heights: Map<Slot, F64>,
) {
  var wishes = heights.keys().filter(slot => slot.1 == column).map(slot => {
    guides = (neighbours.get(slot)?.keys() else []).filter(other => other.1 == guide)
    (
      slot,
      if guides.is_empty() { heights[slot] } else { mean(guides.map(other => heights[other])) },
    )
  })

  wishes.sort_by(((_, wish)) => wish)

  var floor = -F64.max_value(), placed = List<F64>()
  for (slot, wish) in wishes {
    (above, below) = if @columns[slot.0] == column {
      (room_above, room_below)
    } else {
      (lane_room / 2.0, lane_room / 2.0)
    }

    y = max(wish, floor + above)
    placed.push(y)
    floor = y + below
  }

  sag = mean(placed) - mean(wishes.map(((_, wish)) => wish))
  for i, (slot, _) in wishes { heights[slot] = placed[i] - sag }
}

fn mean(values: [F64]) -> F64 { values.sum() / F64(max(values.size, 1)) }
