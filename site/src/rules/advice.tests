import ./monday

fn opening() -> Morning {
  var morning = Morning(monday.setup())
  morning.pass_time()
  morning
}

test "on Monday the advice goes from the bus to the aunt to the rumour" {
  var morning = opening(), given = List<Advice>()
  while morning.is_clerk_free() {
    advice = advice_for(morning)
    given.push(advice)
    have_a_word(edit morning, advice.person() else break)
  }

  expect given == [
    :ask_the_front(:wren),
    :sound_out(:maud),
    :sound_out(:posy),
    :follow_lead(:alfie),
    :explain_to(:posy),
  ]
  expect morning.outcome() == :calm
}

test "the advice doesn't change with a secret that the clerk hasn't heard" {
  var setup = monday.setup()
  setup.parts[:alfie].scrap = :explanation(:sacks)
  setup.parts[:posy].scrap = :scare(:sacks)
  var other = Morning(setup), morning = opening()
  other.pass_time()
  for who in [Who.wren, :crumb] {
    expect advice_for(other) == advice_for(morning)
    have_a_word(edit other, who)
    have_a_word(edit morning, who)
  }

  expect advice_for(other) == advice_for(morning)
}

test "someone who won't be moved leads to whoever they're watching" {
  var setup = monday.setup()
  setup.parts[:crumb].scrap = :hunch(:nothing)
  var morning = Morning(setup)
  morning.pass_time()
  for who in [Who.wren, :crumb] { have_a_word(edit morning, who) }
  expect advice_for(morning) == :trace(:maud, :crumb)
}

test "a note names the witness, and nobody has one until they've been met" {
  var morning = opening()
  expect note_on(morning, :posy) is none
  have_a_word(edit morning, :posy)
  expect note_on(morning, :posy)?.lead == Who.alfie
}

test "the best word is never one that spreads a rumour" {
  var morning = opening()
  have_a_word(edit morning, :alfie)
  morning.approach(:maud)
  expect morning.can_tell(:maud, :explanation(:suitcase)) and best_word(morning, :maud) is none
}
