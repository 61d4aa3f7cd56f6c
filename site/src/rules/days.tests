// What a dealt day is like. fairness.tests checks that every one of them is a fair puzzle.

test "the week gets busier" {
  expect [1, 2, 3, 4, 5].map(day => setup_for(day).parts.size) == [12, 14, 16, 18, 20]
}

test "Monday is as good a puzzle as those that are dealt" { expect is_good_puzzle(monday.setup()) }

test "a passenger is always at the front, and the witnesses never queue" (day: Day) {
  morning = opening(setup_for(day))
  scraps = morning.square.queue.people.map(who => morning.scrap_of(who))
  expect scraps[0] == :ticket and scraps.count(scrap => scrap == :ticket) == 2
  expect not scraps.any(scrap => scrap is :explanation(_))
}

test "after Monday, the bus and the aunt aren't enough" (day: Day) {
  var morning = opening(setup_for(day))
  have_a_word(edit morning, morning.square.queue.people[0])
  have_a_word(edit morning, :maud)
  expect (by_doing_nothing(morning) == :run) == (day > 1)
}
