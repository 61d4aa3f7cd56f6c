// Reads both of the paper's diagrams back from their pixels.
import test_tabs { BrowserTab, css, wait }
import ../helpers { announce, read_paper, speak_up, spend_turn, step_outside, talk }
import ../picture/chart { Chart }
import ../picture/looks { look_of }
import ../picture/point { Point, point }
import ../rules/advice { advice_for, best_word }
import ../rules/cast { Who }
import ../rules/days { Day, setup_for }
import ../rules/evidence { Fact }
import ../rules/grounds { Step }
import ../rules/influence { Cause }
import ../rules/morning { Morning }
import ../rules/players { enlist, opening, wait_until_noon }
import ../words/dialogue { fact_line }

with test_tabs

// A morning that's played both on the page and here, so that the test knows where to look.
data Game { tab: BrowserTab, morning: Morning }

// One of the diagrams, as it's showing. `scale` is in pixels to each of the chart's units.
data Showing { tab: BrowserTab, chart: Chart, step: Step, scale: F64 }

fn start(day: Day) -> Game {
  Game { tab: step_outside(address: "/?day={day}"), morning: opening(setup_for(day)) }
}

fn Game.talk(edit self, who: Who, told: Fact?) {
  talk(@tab, who.title, words: told.map(fact => fact_line(fact)) else "Good morning, then.")
  players.talk(edit @morning, who, told: told)
}

fn Game.finish(edit self) {
  read_paper(@tab)
  wait_until_noon(edit @morning)
}

fn Game.show(self, step: Step) -> Showing {
  @tab.click("Who {step.name} because of whom")
  wait(1s)
  chart = Chart(@morning.square, step)
  Showing { tab: @tab, chart, step, scale: @tab.bounding_box(css("#diagram")).width / chart.width }
}

fn Game.name_of(self, node: Cause) -> Str {
  match node {
    :move(move) => @morning.square.record[move].who().name
    :speech(_) => "speech"
    :word(_) => "clerk"
  }
}

// Where the soft edges of two lines overlap, rounding can move a channel by one or two.
fn Showing.has_color(self, at: Point, hex: Str) -> Bool {
  found = @tab.color_at(css("#diagram"), at.x * @scale, at.y * @scale)
  wanted = hex[1..].parse_digits(16) else panic("a color is written as #rrggbb")
  gaps = [found.r - wanted / 65536, found.g - wanted / 256 % 256, found.b - wanted % 256]
  found.a > 200 and gaps.all(gap => gap.abs() <= 2)
}

fn Showing.is_arrow_at(self, at: Point) -> Bool {
  @has_color(at, if @step == :joined { "#b5382a" } else { "#2c6e55" })
}

fn Showing.has_arrowhead(self, node: Point) -> Bool { @is_arrow_at(node + point(-37.0, 4.0)) }

// Whether a line bends from one column to the next. Two lines may share a point, so it tries three.
fn Showing.has_line(self, from: Point, to: Point) -> Bool {
  middle = (from.x + to.x) / 2.0
  [0.3, 0.5, 0.7].all(t => {
    u = 1.0 - t
    x = u * u * u * (from.x + 38.0) + 3.0 * u * t * middle + t * t * t * (to.x - 38.0)
    @is_arrow_at(point(x, from.y + (to.y - from.y) * t * t * (3.0 - 2.0 * t)))
  })
}

fn Showing.are_in_next_columns(self, from: Point, to: Point) -> Bool {
  route = @chart.arrows[0].route
  (to.x - from.x - (route[1].x - route[0].x)).abs() < 1.0
}

fn Game.lines_between_people(self, step: Step) -> List<Text> {
  showing = @show(step)
  var lines = List<Text>()
  for move, to in showing.chart.nodes {
    for cause, from in showing.chart.nodes {
      if showing.are_in_next_columns(from, to) and showing.has_line(from, to) {
        lines.push("{@name_of(cause)} > {@name_of(move)}")
      }
    }
  }

  lines
}

test "those who left on Monday have just the arrows that were worked out by hand" {
  var game = start(1)
  game.talk(:wren, none)
  game.talk(:maud, :late_bus)
  game.finish()
  expect game.lines_between_people(:left) == [
    "clerk > maud", "maud > crumb", "maud > plum", "crumb > haddock", "plum > lark",
    "crumb > brace", "plum > brace", "brace > tom",
  ]
  expect game.tab.texts(css("#moves li")) == [
    "11.41 Aunt Maud because of your word about the bus",
    "11.42 Mr Crumb because of Aunt Maud",
    "11.42 Canon Plum because of Aunt Maud",
    "11.43 Mrs Haddock because of Mr Crumb",
    "11.43 Miss Lark because of Canon Plum",
    "11.43 Colonel Brace because of Canon Plum and Mr Crumb",
    "11.44 Old Tom because of Colonel Brace",
  ]
}

test "the Canon's arrow is drawn from the aunt's speaking up, and the doctor's from her leaving" {
  var game = start(2)
  game.talk(:tom, none)
  game.talk(:maud, :late_bus)
  talk(game.tab, "Aunt Maud", words: speak_up)
  enlist(edit game.morning, :maud)
  game.finish()
  lines = game.lines_between_people(:left)
  expect lines.filter(line => line.ends_with("> plum") or line.ends_with("> okafor"))
    == ["maud > okafor", "speech > plum"]

  showing = game.show(:left)
  expect showing.has_color(showing.chart.nodes[:speech(0)] + point(8.0, 22.0), look_of(:maud).coat)
}

fn expect_drawn_as_laid_out(game: Game, step: Step) {
  showing = game.show(step)
  chart = showing.chart
  stretches = chart.arrows.flat_map(arrow => {
    List.filled_by(arrow.route.size - 1, i => (arrow.route[i], arrow.route[i + 1]))
  })

  expect stretches.size > chart.arrows.size
  var stops = chart.nodes.values()
  for (_, to) in stretches {
    if not stops.has(to) { stops.push(to) }
  }

  for from in stops {
    for to in stops.filter(stop => showing.are_in_next_columns(from, stop)) {
      expect showing.has_line(from, to) == stretches.has((from, to))
    }
  }

  for node, at in chart.nodes {
    expect showing.has_arrowhead(at)
      == chart.arrows.any(arrow => node == :move(arrow.influence.move))
    :move(move) = node else continue
    expect showing.has_color(
      at + point(8.0, 22.0),
      look_of(game.morning.square.record[move].who()).coat,
    )
  }
}

test "both of Friday's diagrams have every line, arrowhead and face of their layout, and no others" {
  set_time_limit(120s)
  var game = start(5)
  spend_turn(game.tab, announce)
  players.announce(edit game.morning)
  for _ in 0..5 {
    who = advice_for(game.morning).person() else break
    var ahead = copy game.morning
    ahead.approach(who)
    game.talk(who, best_word(ahead, who))
  }

  game.finish()
  for step in Step.all { expect_drawn_as_laid_out(game, step) }
}
