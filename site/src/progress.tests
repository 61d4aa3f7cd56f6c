type Weekday = Int where 1 <= it <= last_weekday

test "each day keeps its own best outcome, in whatever order they come" (
  played: List<(Weekday, Outcome)>,
) {
  var saved = Week {}
  for (day, outcome) in played { saved.add(Result { day, outcome }) }
  for day in 1..=last_weekday {
    best = [Outcome.calm, :held, :run].filter(outcome => played.has((day, outcome))).first()
    kept = saved.best.filter(result => result.day == day).map(result => result.outcome)
    expect kept.size <= 1 and kept.first() == best
  }
}
