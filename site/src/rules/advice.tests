import ./days { Address, setup_at }
import ./monday
import ./players { follow_advice, follow_advice_until_noon, have_a_word, opening, wait_a_turn }
import ./plays { Turn, take_turn }
import ./square { Part }

test "on Monday the advice goes from the bus to the aunt to the rumour" {
  var morning = opening(monday.setup()), given = List<Advice>()
  while morning.is_clerk_free() {
    advice = advice_for(morning)
    given.push(advice)
    have_a_word(edit morning, advice.person() else break)
  }

  expect given == [
    :ask_the_front(:wren),
    :sound_out(:maud),
    :sound_out(:posy),
    :follow_lead(:alfie),
    :explain_to(:posy),
  ]
  expect morning.outcome() == :calm
}

test "the advice doesn't change with a secret that the clerk hasn't heard" {
  var setup = monday.setup()
  setup.parts[:alfie].scrap = :explanation(:sacks)
  setup.parts[:posy].scrap = :scare(:sacks)
  var other = opening(setup), morning = opening(monday.setup())
  for who in [Who.wren, :crumb] {
    expect advice_for(other) == advice_for(morning)
    have_a_word(edit other, who)
    have_a_word(edit morning, who)
  }

  expect advice_for(other) == advice_for(morning)
}

test "someone who won't be moved leads to whoever they're watching" {
  var setup = monday.setup()
  setup.parts[:crumb].scrap = :hunch(:nothing)
  var morning = opening(setup)
  for who in [Who.wren, :crumb] { have_a_word(edit morning, who) }
  expect advice_for(morning) == :trace(:maud, :crumb)
}

test "the best word is never one that spreads a rumour" {
  var morning = opening(monday.setup())
  have_a_word(edit morning, :alfie)
  morning.approach(:maud)
  expect morning.can_tell(:maud, :explanation(:suitcase)) and best_word(morning, :maud) is none
}

// Monday, except that nobody can explain the suitcase, and Posy watches someone who never queues.
fn opening_with_neighbour(neighbour: Who, is_market_day: Bool = true) -> Morning {
  var setup = monday.setup()
  setup.is_market_day = is_market_day
  setup.parts[:alfie].scrap = :hunch(:flood)
  setup.parts[:posy].can_see = [neighbour]
  setup.parts[neighbour] = Part { scrap: :hunch(:cousin) }
  opening(setup)
}

test "on a market day, and on no other, the advice is to enlist someone who would tip the scales" {
  is_market_day = each(true, false)
  var morning = opening_with_neighbour(:okafor, is_market_day: is_market_day)
  for who in [Who.wren, :posy] { have_a_word(edit morning, who) }
  expect (advice_for(morning) == :enlist(:okafor, :posy)) == is_market_day
  follow_advice(edit morning)
  expect morning.square.queue.has(:posy) != is_market_day
}

test "a speaker who needs the bus as well is advised only if there's time for both" {
  waits = each(1, 2)
  var morning = opening_with_neighbour(:okafor)
  for who in [Who.posy, :wren] { have_a_word(edit morning, who) }
  for _ in 0..waits { wait_a_turn(edit morning) }

  expect (advice_for(morning) == :enlist(:okafor, :posy)) == (waits == 1)
  follow_advice_until_noon(edit morning)
  expect morning.square.queue.has(:posy) == (waits == 2)
}

test "a speaker who counts for too little isn't advised" {
  var morning = opening_with_neighbour(:gudgeon)
  for who in [Who.wren, :posy] { have_a_word(edit morning, who) }
  expect advice_for(morning) == :sound_out(:maud)
}

test "a hint can always be taken, and what it says is so" (address: Address, turns: List<Turn>) {
  var morning = opening(setup_at(address))
  for turn in turns {
    square = copy morning.square
    advice = advice_for(morning)
    if advice.person() is some(who) { expect square.is_present(who) }
    match advice {
      :explain_to(who) => expect morning.scrap_of(who) is :scare(rumour)
        and morning.can_tell(who, :explanation(rumour))
      :mention_bus_to(who) =>
        expect morning.can_tell(who, :late_bus) and square.grounds_of(who).balance() <= 2
      :follow_lead(who) =>
        expect not morning.met.has(who) and morning.scrap_of(who) is :explanation(_)
      :trace(who, follower) =>
        expect morning.met.has(follower) and square.parts[follower].can_see.has(who)
      :enlist(who, follower) => expect morning.is_market_day
        and square.can_speak_up(who)
        and morning.met.has(follower)
        and square.queue.has(follower)
        and square.parts[follower].can_see.has(who)
      :ask_the_front(who) | :sound_out(who) =>
        expect square.queue.has(who) and not morning.met.has(who)
      :wait => {}
    }

    for who in morning.met {
      if best_word(morning, who) is some(fact) { expect morning.can_tell(who, fact) }
    }

    take_turn(edit morning, turn)
  }
}
