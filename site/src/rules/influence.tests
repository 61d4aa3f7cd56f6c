import ./advice { have_a_word }
import ./cast { Who }
import ./days { Day, setup_for }
import ./monday
import ./morning { Morning, Setup }

fn opening(setup: Setup) -> Morning {
  var morning = Morning(setup)
  morning.pass_time()
  morning
}

// Each influence as "cause > person".
fn arrows(morning: Morning, step: Step) -> List<Text> {
  record = morning.square.record
  influences(morning.square, step).map(influence => {
    cause = match influence.cause {
      :move(seen) => record[seen].who().name
      :word(:announcement) => "announcement"
      :word(:fact(_)) => "clerk"
    }

    "{cause} > {record[influence.move].who().name}"
  })
}

test "Monday's joinings are traced to those who were in the queue at the time" {
  // Alfie can see the aunt too, but he never joins.
  expect arrows(opening(monday.setup()), :joined) == [
    "wren > maud", "posy > maud", "maud > crumb", "posy > tubb", "crumb > haddock",
    "tubb > haddock", "maud > plum", "plum > lark", "plum > brace", "crumb > brace", "brace > tom",
  ]
}

test "someone who joins afterward gets no credit, though they're in plain sight" {
  var setup = monday.setup()
  setup.parts[:crumb].can_see = [:maud, :plum]
  morning = opening(setup)
  expect morning.square.grounds_of(:crumb).sightings.size == 2
  expect arrows(morning, :joined).filter(arrow => arrow.ends_with("crumb")) == ["maud > crumb"]
}

test "someone who would have come anyway is blamed on nobody" {
  var setup = monday.setup()
  setup.parts[:posy].can_see = [:wren]
  expect not arrows(opening(setup), :joined).has("wren > posy")
}

test "departures are traced back to the clerk" {
  var morning = opening(monday.setup())
  for who in [Who.wren, :maud] { have_a_word(edit morning, who) }
  expect arrows(morning, :left) == [
    "clerk > maud", "maud > crumb", "maud > plum", "crumb > haddock", "plum > lark",
    "plum > brace", "crumb > brace", "brace > tom",
  ]
}

test "an announcement that backfires is blamed" {
  var setup = monday.setup()
  setup.parts[:tom].scrap = :hunch(:nothing)
  setup.parts[:tom].can_see = []
  var morning = opening(setup)
  morning.announce()
  morning.pass_time()
  expect arrows(morning, :joined).last() == "announcement > tom"
}

test "every move has a cause, unless it was on the person's own account" (
  day: Day,
  visits: List<Who>,
  step: Step,
) {
  var morning = opening(setup_for(day))
  for who in visits { have_a_word(edit morning, who) }
  traced = influences(morning.square, step)
  for move, decision in morning.square.record {
    if decision.step != step { continue }
    expect traced.any(influence => influence.move == move) != is_on_own_account(decision)
  }
}
