// The record of the morning's decisions, oldest first, and what can be read from it.
import ./cast { Who }
import ./grounds { Grounds, SeenStep, Sighting, Step }

// `step` is none if they thought it over and stayed as they were. Minutes count from eleven.
pub data Decision { minute: Int, grounds: Grounds, step: Step? }

// Someone agreed to speak up for the bank, when the record had `after` decisions in it.
pub data Speech { who: Who, minute: Int, after: Size }

pub fn Decision.who(self) -> Who { @grounds.who }

// What the clock showed once the decision had been made.
pub fn Decision.seen_at(self) -> Int { @minute + 1 }

// The place in the record of the last time that `who` joined or left.
pub fn last_move(record: [Decision], who: Who) -> Int? {
  claim if result is some(move) { record[move].who() == who and record[move].step is not none }
  claim every later in (result else -1) + 1..record.size {
    record[later].who() != who or record[later].step is none
  }

  record.find_last_where(decision => decision.who() == who and decision.step is not none)
}

pub fn last_step(record: [Decision], who: Who) -> Step? {
  claim result == if last_move(record, who) is some(move) { record[move].step } else { none }

  record[try last_move(record, who)].step
}

pub fn last_grounds(record: [Decision], who: Who) -> read Grounds? {
  claim (result is none) == not record.any(decision => decision.grounds.who == who)
  claim every at, decision in record {
    is_latest = every later in at + 1..record.size { record[later].grounds.who != who }
    if decision.grounds.who == who and is_latest { result == decision.grounds }
  }

  record[try record.find_last_where(decision => decision.who() == who)].grounds
}

// The place in `speeches` of the one that `who` is making as `record` ends, which may be in the
// past.
pub fn ongoing_speech(record: [Decision], speeches: [Speech], who: Who) -> Int? {
  claim (result is none) == not speeches.any(speech => speech.who == who and lasts(speech, record))
  claim if result is some(at) { speeches[at].who == who and lasts(speeches[at], record) }

  speeches.find_last_where(speech => {
    speech.who == who and (last_move(record, who) else -1) < speech.after <= record.size
  })
}

// It has begun, and the speaker has made no move since.
pub spec fn lasts(speech: Speech, record: [Decision]) -> Bool {
  speech.after <= record.size and every later in speech.after..record.size {
    record[later].who() != speech.who or record[later].step is none
  }
}

// Someone who has never queued or spoken up tells you nothing.
pub fn seen_step(record: [Decision], speeches: [Speech], who: Who) -> SeenStep? {
  claim (result == SeenStep.spoke_up) == (ongoing_speech(record, speeches, who) is not none)
  claim if result != SeenStep.spoke_up {
    (result == SeenStep.joined) == (last_step(record, who) == Step.joined)
      and (result == SeenStep.left) == (last_step(record, who) == Step.left)
  }

  if ongoing_speech(record, speeches, who) is not none { return SeenStep.spoke_up }
  (try last_step(record, who)).as_seen()
}

// What there is to see of the people in `watched`.
pub fn sightings(record: [Decision], speeches: [Speech], watched: [Who]) -> List<Sighting> {
  claim every seen: Sighting {
    result.has(seen)
      == (watched.has(seen.who) and seen_step(record, speeches, seen.who) == seen.step)
  }

  // Nobody who is watched once counts twice.
  claim result.map(seen => seen.who)
    == watched.filter(who => seen_step(record, speeches, who) is not none)

  watched.filter_map(who => Sighting { who, step: try seen_step(record, speeches, who) })
}

// What has been written down is never changed or struck out.
pub spec fn continues(record: [Decision], earlier: [Decision]) -> Bool {
  earlier.size <= record.size and identical(record[..earlier.size], earlier)
}
