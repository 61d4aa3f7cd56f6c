import ../rules/days { setup_for }

test "someone who joins and then leaves within a turn is said to have left" {
  var morning = Morning(setup_for(2994))
  morning.pass_time()
  since = morning.square.minute
  morning.announce()
  morning.pass_time()
  expect not morning.square.queue.has(:dobbs)
  expect news(morning, since)
    == "Alfie and PC Dobbs left the queue. Miss Thrale and Dr Okafor joined the queue."
}
