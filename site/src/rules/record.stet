// The record of the morning's decisions, oldest first, and what can be read from it.
import ./cast { Who }
import ./grounds { Grounds, Sighting, Step }

// `step` is none if they thought it over and stayed as they were. Minutes count from eleven.
pub data Decision { minute: Int, grounds: Grounds, step: Step? }

pub fn Decision.who(self) -> Who { @grounds.who }

// What the clock showed once the decision had been made.
pub fn Decision.seen_at(self) -> Int { @minute + 1 }

// The place in the record of the last time that `who` joined or left.
pub fn last_move(record: [Decision], who: Who) -> Int? {
  claim if result is some(move) { record[move].who() == who and record[move].step is not none }
  claim every later in (result else -1) + 1..record.size {
    record[later].who() != who or record[later].step is none
  }

  record.find_last_where(decision => decision.who() == who and decision.step is not none)
}

pub fn last_step(record: [Decision], who: Who) -> Step? {
  claim result == if last_move(record, who) is some(move) { record[move].step } else { none }

  record[try last_move(record, who)].step
}

pub fn last_grounds(record: [Decision], who: Who) -> read Grounds? {
  claim (result is none) == not record.any(decision => decision.grounds.who == who)
  claim every at, decision in record {
    is_latest = every later in at + 1..record.size { record[later].grounds.who != who }
    if decision.grounds.who == who and is_latest { result == decision.grounds }
  }

  record[try record.find_last_where(decision => decision.who() == who)].grounds
}

// What there is to see of the people in `watched`. Someone who has never queued tells you nothing.
pub fn sightings(record: [Decision], watched: [Who]) -> List<Sighting> {
  claim every seen: Sighting {
    result.has(seen) == (watched.has(seen.who) and last_step(record, seen.who) == seen.step)
  }

  // Nobody who is watched once counts twice.
  claim result.map(seen => seen.who) == watched.filter(who => last_step(record, who) is not none)

  watched.filter_map(who => Sighting { who, step: try last_step(record, who) })
}

// What has been written down is never changed or struck out.
pub spec fn continues(record: [Decision], earlier: [Decision]) -> Bool {
  earlier.size <= record.size and identical(record[..earlier.size], earlier)
}
