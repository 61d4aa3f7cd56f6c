import ../rules/monday
import ../rules/morning { Morning }

fn showing_at(minute: Int) -> List<(Who, Step?)> {
  var morning = Morning(monday.setup()), glances = Glances()
  for _ in 0..minute { morning.pass_minute() }
  glances.follow(morning.square, 0.0)
  glances.showing.map(glance => (glance.decision.who(), glance.decision.step))
}

test "the latest decisions are shown, and those that were skipped over aren't" {
  expect showing_at(10) == [(:posy, Step.joined), (:maud, Step.joined)]
  expect showing_at(35) == []
}

test "someone who thinks it over and stays put is shown too" {
  expect showing_at(11).has((:alfie, none))
}
