// The record of the morning's decisions, oldest first, and what can be read from it.
import ./cast { Who }
import ./grounds { Grounds, Sighting, Step }

// `step` is none if they thought it over and stayed as they were. Minutes count from eleven.
pub data Decision { minute: Int, grounds: Grounds, step: Step? }

pub fn Decision.who(self) -> Who { @grounds.who }

// What the clock showed once the decision had been made.
pub fn Decision.seen_at(self) -> Int { @minute + 1 }

// The place in the record of the last time that `who` joined or left.
pub fn last_move(record: [Decision], who: Who) -> Int? {
  claim if result is some(move) { record[move].who() == who and record[move].step is not none }
  claim every later in (result else -1) + 1..record.size {
    record[later].who() != who or record[later].step is none
  }

  record.find_last_where(decision => decision.who() == who and decision.step is not none)
}

pub fn last_step(record: [Decision], who: Who) -> Step? { record[try last_move(record, who)].step }

pub fn last_grounds(record: [Decision], who: Who) -> read Grounds? {
  record[try record.find_last_where(decision => decision.who() == who)].grounds
}

// What there is to see of the people in `watched`. Someone who has never queued tells you nothing.
pub fn sightings(record: [Decision], watched: [Who]) -> List<Sighting> {
  claim every seen: Sighting {
    result.has(seen) == (watched.has(seen.who) and last_step(record, seen.who) == seen.step)
  }

  watched.filter_map(who => Sighting { who, step: try last_step(record, who) })
}
