import ./advice { advice_for }

test "a day is the same whenever it's played, and differs from the next" {
  expect setup_for(7) == setup_for(7)
  expect setup_for(7) != setup_for(8)
}

test "the week gets busier" {
  expect [1, 2, 3, 4, 5].map(day => setup_for(day).parts.size) == [12, 14, 16, 18, 20]
}

test "Monday is as good a puzzle as those that are dealt" { expect is_good_puzzle(monday.setup()) }

test "every scare has one witness, and people only watch others who come to town" (day: Day) {
  parts = setup_for(day).parts
  for who, part in parts {
    expect part.can_see.all(other => other != who and parts.has(other))
    expect Set.of(part.can_see).size == part.can_see.size
    if part.scrap is :scare(rumour) {
      expect parts.count((_, other) => other.scrap == :explanation(rumour)) == 1
    }
  }
}

test "a morning is lost by waiting, and won by taking advice" (day: Day) {
  var idle = opening(setup_for(day))
  var advised = copy idle
  wait_until_noon(edit idle)
  expect idle.square.depositors().size > idle.till

  for _ in 0..advised.turns {
    if advice_for(advised).person() is some(who) { have_a_word(edit advised, who) }
  }

  wait_until_noon(edit advised)
  expect advised.is_over() and advised.square.depositors().size <= advised.till
}

test "a passenger is always at the front, and the witnesses never queue" (day: Day) {
  morning = opening(setup_for(day))
  scraps = morning.square.queue.people.map(who => morning.scrap_of(who))
  expect scraps[0] == :ticket and scraps.count(scrap => scrap == :ticket) == 2
  expect not scraps.any(scrap => scrap is :explanation(_))
}

test "after Monday, the bus and the aunt aren't enough" (day: Day) {
  var morning = opening(setup_for(day))
  have_a_word(edit morning, morning.square.queue.people[0])
  have_a_word(edit morning, :maud)
  expect (by_doing_nothing(morning) == :run) == (day > 1)
}

// Each of these days first deals a town that the announcement wins, on the first turn or the
// second.
test "the announcement alone doesn't win, even after waiting for a latecomer" {
  var morning = opening(setup_for(each(132, 1436)))
  expect by_announcement(morning) == :run
  wait_a_turn(edit morning)
  expect by_announcement(morning) == :run
}
