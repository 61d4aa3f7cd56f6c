import ./cast { Who }
import ./days { Address }
import ./grounds { Grounds }
import ./monday
import ./morning { Morning }
import ./players { announce, have_a_word, opening }
import ./plays { Turn, played_until_noon }

// Each influence as "cause > person".
fn arrows(morning: Morning, step: Step) -> List<Text> {
  record = morning.square.record
  influences(morning.square, step).map(influence => {
    cause = match influence.cause {
      :move(seen) => record[seen].who().name
      :speech(at) => "speech of {morning.square.speeches[at].who.name}"
      :word(:announcement) => "announcement"
      :word(:fact(_)) => "clerk"
    }

    "{cause} > {record[influence.move].who().name}"
  })
}

test "Monday's joinings are traced to those who were in the queue at the time" {
  // Alfie can see the aunt too, but he never joins.
  expect arrows(opening(monday.setup()), :joined) == [
    "wren > maud", "posy > maud", "maud > crumb", "posy > tubb", "crumb > haddock",
    "tubb > haddock", "maud > plum", "plum > lark", "plum > brace", "crumb > brace", "brace > tom",
  ]
}

test "someone who joins afterward gets no credit, though they're in plain sight" {
  var setup = monday.setup()
  setup.parts[:crumb].can_see = [:maud, :plum]
  morning = opening(setup)
  expect morning.square.grounds_of(:crumb).sightings.size == 2
  expect arrows(morning, :joined).filter(arrow => arrow.ends_with("crumb")) == ["maud > crumb"]
}

test "someone who would have come anyway is blamed on nobody" {
  var setup = monday.setup()
  setup.parts[:posy].can_see = [:wren]
  expect not arrows(opening(setup), :joined).has("wren > posy")
}

test "departures are traced back to the clerk" {
  var morning = opening(monday.setup())
  for who in [Who.wren, :maud] { have_a_word(edit morning, who) }
  expect arrows(morning, :left) == [
    "clerk > maud", "maud > crumb", "maud > plum", "crumb > haddock", "plum > lark",
    "plum > brace", "crumb > brace", "brace > tom",
  ]
}

test "an announcement that backfires is blamed" {
  var setup = monday.setup()
  setup.parts[:tom].scrap = :hunch(:nothing)
  setup.parts[:tom].can_see = []
  var morning = opening(setup)
  announce(edit morning)
  expect arrows(morning, :joined).last() == "announcement > tom"
}

test "someone who leaves over two words gets an arrow for each" {
  var morning = opening(monday.setup())
  for who in [Who.wren, :posy, :alfie, :posy] { have_a_word(edit morning, who) }
  expect arrows(morning, :left).filter(arrow => arrow.ends_with("> posy"))
    == ["clerk > posy", "clerk > posy"]
}

test "a fright that's been talked down needs company, and the company is blamed" {
  // Posy's fright is 4, the bus is 2 against and the announcement 1, and she sees the baker give
  // up.
  grounds = Grounds {
    who: :posy,
    scrap: :scare(:suitcase),
    heard: [:fact(:late_bus), :announcement],
    sightings: [Sighting { who: :maud, step: :joined }],
  }

  expect is_on_own_account(Decision { minute: 0, grounds, step: Step.joined })
  sightings = grounds.sightings + [Sighting { who: :crumb, step: :left }]
  expect not is_on_own_account(Decision {
    minute: 0,
    grounds: Grounds { ..grounds, sightings },
    step: Step.joined,
  })
}

// What the handbook says that a word weighs with someone who isn't a passenger.
fn handbook_weight(word: Word, grounds: Grounds) -> Int {
  match word {
    :announcement => if grounds.who.is_wary { 1 } else { -1 }
    :fact(:late_bus) => -2
    :fact(:explanation(rumour)) => if grounds.scrap == :scare(rumour) { -7 } else { 1 }
  }
}

// Only a ticket or a fright can bring someone by itself, and a fright is worth 4.
fn needed_nobody(grounds: Grounds) -> Bool {
  if grounds.scrap is not :scare(_) { return grounds.scrap == :ticket }
  var left_over = 4 - grounds.sightings.count(seen => seen.step == :left)
  for seen in grounds.sightings {
    if seen.step == :spoke_up { left_over -= seen.who.respect }
  }

  for word in grounds.heard { left_over += min(handbook_weight(word, grounds), 0) }
  left_over > 0
}

// Replays the record, with none of the code that's being checked.
fn plainly_traced(square: Square, step: Step) -> List<Influence> {
  var traced = List<Influence>(), latest_moves = Map<Who, Int>()
  var speaking = Map<Who, Int>(), begun = 0
  for move, decision in square.record {
    while square.speeches.get(begun) is some(speech) and speech.minute <= decision.minute {
      speaking[speech.who] = begun
      begun += 1
    }

    if decision.step is none { continue }
    grounds = decision.grounds
    if decision.step == step and not (step == :joined and needed_nobody(grounds)) {
      for word in grounds.heard {
        if (handbook_weight(word, grounds) > 0) == (step == :joined) {
          traced.push(Influence { cause: :word(word), move })
        }
      }

      for other in square.parts[grounds.who].can_see {
        seen = latest_moves.get(other) else continue
        if speaking.has(other) { continue }
        if square.record[seen].step == step { traced.push(Influence { cause: :move(seen), move }) }
      }

      for other in square.parts[grounds.who].can_see {
        speech = speaking.get(other) else continue
        if step == :left { traced.push(Influence { cause: :speech(speech), move }) }
      }
    }

    if decision.step == :joined { _ = speaking.swap_remove(grounds.who) }
    latest_moves[grounds.who] = move
  }

  traced
}

test "the influences are those that a plain replay finds, each once" (
  address: Address,
  turns: List<Turn>,
  step: Step,
) {
  square = played_until_noon(address, turns).square
  expect influences(square, step) == plainly_traced(square, step)
}

test "every move has a cause, unless it was on the person's own account" (
  address: Address,
  turns: List<Turn>,
  step: Step,
) {
  square = played_until_noon(address, turns).square
  traced = influences(square, step)
  for move, decision in square.record {
    if decision.step != step { continue }
    is_own_account = step == :joined and needed_nobody(decision.grounds)
    expect traced.any(influence => influence.move == move) != is_own_account
  }
}
