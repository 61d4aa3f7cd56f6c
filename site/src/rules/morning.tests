import ./days { Address, setup_at }
import ./monday
import ./players { announce, opening, talk, wait_until_noon }
import ./plays { Turn, played_until_noon, take_turn }
import ./square { Part }

fn outcome_at_noon(edit morning: Morning) -> Outcome {
  wait_until_noon(edit morning)
  expect morning.is_over()
  morning.outcome()
}

test "left alone, Monday ends in a run" {
  var morning = opening(monday.setup())
  expect morning.square.minute == 35 and morning.turns_left() == 5
  expect morning.square.depositors()
    == [:posy, :maud, :crumb, :tubb, :haddock, :plum, :lark, :brace, :tom]
  expect outcome_at_noon(edit morning) == :run
}

test "moving the aunt does more than the announcement" {
  var announced = opening(monday.setup()), persuaded = opening(monday.setup())
  announce(edit announced)
  expect outcome_at_noon(edit announced) == :run

  talk(edit persuaded, :wren)
  talk(edit persuaded, :maud, told: :late_bus)
  expect outcome_at_noon(edit persuaded) == :held
  expect persuaded.square.depositors() == [:posy, :tubb]
}

test "explaining the suitcase to Posy leaves only the passengers" {
  var morning = opening(monday.setup())
  talk(edit morning, :alfie)
  talk(edit morning, :posy, told: :explanation(:suitcase))
  expect outcome_at_noon(edit morning) == :calm
  expect morning.square.queue.people == [:wren, :lomax]
}

test "the till holds if it can pay exactly those who are waiting" {
  for (till, outcome) in [(8, Outcome.run), (9, Outcome.held)] {
    var morning = opening(Setup { ..monday.setup(), till })
    expect outcome_at_noon(edit morning) == outcome
  }
}

test "a fact can't be told before it's learned, or twice, or to its source" {
  var morning = opening(monday.setup())
  morning.approach(:maud)
  morning.take_leave(:late_bus)
  expect morning.talking_to == Who.maud and morning.turns_left() == 5
  morning.take_leave(none)
  morning.pass_time()

  talk(edit morning, :wren)
  expect morning.facts() == [:late_bus]
  expect morning.can_tell(:maud, :late_bus) and not morning.can_tell(:lomax, :late_bus)
  talk(edit morning, :maud, told: :late_bus)
  expect not morning.can_tell(:maud, :late_bus)
}

test "the clerk does one thing at a time, and only with people who are here" {
  var morning = opening(monday.setup())
  morning.approach(:okafor)
  expect morning.talking_to is none
  morning.approach(:wren)
  morning.approach(:alfie)
  morning.announce()
  morning.wait()
  expect morning.met == [:wren] and morning.deeds == []

  morning.take_leave(none)
  morning.approach(:alfie)
  expect morning.met == [:wren] and morning.is_clock_running()
}

test "the announcement is made once, and a latecomer misses it" {
  var setup = monday.setup()
  setup.parts[:tom].arrives_at = 36
  var morning = Morning(setup)
  for _ in 0..2 {
    morning.pass_time()
    morning.announce()
  }

  expect morning.deeds == [:announce]
  expect morning.square.has_heard(:maud, :announcement)
  expect not morning.square.has_heard(:tom, :announcement)
}

test "nothing can be done after the last turn" {
  var morning = opening(monday.setup())
  for _ in 0..5 { talk(edit morning, :tom) }
  expect morning.is_over()
  talk(edit morning, :alfie)
  expect morning.met == [:tom] and morning.square.minute == noon
}

test "a fact reaches only the person who is told it, however full the square is" {
  var setup = monday.setup()
  for who in Who.all {
    _ = setup.parts.get_or_insert(who, Part { scrap: :hunch(:nothing) })
  }

  var morning = opening(setup)
  talk(edit morning, :wren)
  talk(edit morning, :maud, told: :late_bus)
  expect morning.deeds == [:talk(:wren, none), :talk(:maud, :late_bus)]
  expect Who.all.filter(who => not morning.square.grounds_of(who).heard.is_empty()) == [:maud]
}

test "a first word can't be backed out of, and nor can words that have been said" {
  var morning = opening(monday.setup())
  morning.approach(:wren)
  morning.back_out()
  expect morning.talking_to == Who.wren
  morning.take_leave(none)
  morning.back_out()
  expect morning.deeds == [:talk(:wren, none)] and morning.is_clock_running()

  morning.pass_time()
  morning.approach(:maud)
  morning.back_out()
  expect morning.talking_to == Who.maud
}

test "backing out with everyone who has been met, on every turn, changes nothing" (
  address: Address,
  turns: List<Turn>,
) {
  var morning = opening(setup_at(address))
  for turn in turns {
    if morning.is_over() { break }
    for who in copy morning.met {
      morning.approach(who)
      expect morning.talking_to == who
      morning.back_out()
      morning.pass_time()
    }

    take_turn(edit morning, turn)
  }

  wait_until_noon(edit morning)
  expect morning == played_until_noon(address, turns)
}
