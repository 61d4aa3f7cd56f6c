// The best outcome of each weekday, which is all that the browser keeps.
import json { Json }
import storage
import ./rules/days { Day, last_weekday }
import ./rules/morning { Outcome }

data Result { day: Day, outcome: Outcome }
Result is Json

data Week { best: List<Result> = [] }
Week is Json

live week = storage.slot("week", Week {})

pub fn best_on(day: Day) -> Outcome? {
  @week.value.best.first_where(result => result.day == day)?.outcome
}

pub fn record(day: Day, outcome: Outcome) {
  if day <= last_weekday { @week.change(it => it.add(Result { day, outcome })) }
}

fn Week.add(edit self, new: Result) {
  if @best.any(kept => kept.day == new.day and Int(kept.outcome) >= Int(new.outcome)) { return }
  @best.retain(kept => kept.day != new.day)
  @best.push(new)
}
