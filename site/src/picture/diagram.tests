import ../rules/days { setup_for }
import ../rules/monday
import ../rules/players { enlist, have_a_word, opening }

test "an arrow is as thick as its cause was heavy" {
  morning = opening(monday.setup())
  record = morning.square.record
  arrows = Chart(morning.square, :joined).arrows

  // The Colonel saw the Canon, who counts for three, and then the baker, who counts for one.
  into_colonel = arrows.filter(arrow => record[arrow.influence.move].who() == :brace)
  expect into_colonel.map(arrow => thickness(arrow, morning.square).to_fixed(1)) == ["4.0", "1.8"]
}

test "an arrow from a speaker is as thick as they are respected" {
  var morning = opening(setup_for(2))
  for who in [Who.tom, :maud] { have_a_word(edit morning, who) }
  enlist(edit morning, :maud)
  arrows = Chart(morning.square, :left).arrows.filter(arrow => arrow.influence.cause is :speech(_))
  expect arrows.map(arrow => thickness(arrow, morning.square).to_fixed(1)) == ["5.1"]
}
