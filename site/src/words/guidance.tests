import ../rules/days { setup_for }
import ../rules/players { announce, opening }

test "someone who joins and then leaves within a turn is said to have left" {
  var morning = opening(setup_for(2994))
  since = morning.square.minute
  announce(edit morning)
  expect not morning.square.queue.has(:dobbs)
  expect news(morning, since)
    == "Alfie and PC Dobbs left the queue. Miss Thrale and Dr Okafor joined the queue."
}
