import ../rules/monday
import ../rules/morning { Morning }

test "an arrow is as thick as its cause was heavy" {
  var morning = Morning(monday.setup())
  morning.pass_time()
  record = morning.square.record
  arrows = Chart(morning.square, :joined).arrows

  // The Colonel saw the Canon, who counts for three, and then the baker, who counts for one.
  into_colonel = arrows.filter(arrow => record[arrow.influence.move].who() == :brace)
  expect into_colonel.map(arrow => thickness(arrow, record).to_fixed(1)) == ["4.0", "1.8"]
}
