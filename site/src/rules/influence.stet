// Who joined or left because of whom. The evening paper draws these and nothing else.
import ./evidence { Word }
import ./grounds { Sighting, Step }
import ./record { Decision, last_move, lasts, ongoing_speech, seen_step }
import ./square { Square, is_sound }

// A move is named by its place in the record, since one person may join more than once. A
// speech is named likewise, by its place among the speeches.
pub type Cause = move(Int) | word(Word) | speech(Int)

pub data Influence { cause: Cause, move: Int }

// The causes of every move that was this `step`.
pub fn influences(square: Square, step: Step) -> List<Influence> {
  claim every influence in result { really_entered(influence, square, step) }

  // None is left out, unless the person would have come anyway, and then they all are.
  claim every influence: Influence {
    result.has(influence)
      == (really_entered(influence, square, step)
        and not would_have_come_anyway(square.record[influence.move]))
  }

  var found = List<Influence>()
  for move, decision in square.record {
    invariant every influence: Influence {
      found.has(influence)
        == (influence.move < move
          and really_entered(influence, square, step)
          and not would_have_come_anyway(square.record[influence.move]))
    }

    if decision.step != step or is_on_own_account(decision) { continue }
    found.extend(from_words(square, move, step))
    found.extend(from_sightings(square, move, step))
    if step == :left { found.extend(from_speeches(square, move)) }
  }

  found
}

fn from_words(square: Square, move: Int, step: Step) -> List<Influence> {
  require 0 <= move < square.record.size and square.record[move].step == step
  claim every influence: Influence {
    result.has(influence)
      == (influence.move == move
        and influence.cause is :word(_)
        and really_entered(influence, square, step))
  }

  grounds = square.record[move].grounds
  grounds.heard
    .filter(word => leans_to(step, grounds.weight_of(word)))
    .map(word => Influence { cause: :word(word), move })
}

fn from_sightings(square: Square, move: Int, step: Step) -> List<Influence> {
  require 0 <= move < square.record.size and square.record[move].step == step
  claim every influence: Influence {
    result.has(influence)
      == (influence.move == move
        and influence.cause is :move(_)
        and really_entered(influence, square, step))
  }

  earlier = square.record[..move]
  grounds = square.record[move].grounds
  prove is_sound(square.record[move], earlier, square.speeches, square.parts)
  prove every seen in grounds.sightings {
    square.parts[grounds.who].can_see.has(seen.who)
      and seen_step(earlier, square.speeches, seen.who) == seen.step
  }

  prove every seen in grounds.sightings {
    if seen.step == step.as_seen() {
      last_move(earlier, seen.who) is some(at)
        and really_entered(Influence { cause: :move(at), move }, square, step)
    }
  }

  grounds.sightings.filter_map(seen => {
    if seen.step != step.as_seen() { return none }
    Influence { cause: :move(try last_move(earlier, seen.who)), move }
  })
}

fn from_speeches(square: Square, move: Int) -> List<Influence> {
  require 0 <= move < square.record.size and square.record[move].step == Step.left
  claim every influence: Influence {
    result.has(influence)
      == (influence.move == move
        and influence.cause is :speech(_)
        and really_entered(influence, square, :left))
  }

  earlier = square.record[..move]
  grounds = square.record[move].grounds

  grounds.sightings.filter_map(seen => {
    if seen.step != :spoke_up { return none }
    Influence { cause: :speech(try ongoing_speech(earlier, square.speeches, seen.who)), move }
  })
}

// The cause was among the grounds of the decision, and weighed the way that it went. If it was
// someone's move or speech, that person could be seen, and had made it first and not yet gone back
// on it.
spec fn really_entered(influence: Influence, square: Square, step: Step) -> Bool {
  record = square.record
  decision = record.get(influence.move) else return false
  grounds = decision.grounds
  if decision.step != step { return false }
  match influence.cause {
    :word(word) => {
      weight = word.weight(grounds.who, grounds.scrap)
      grounds.heard.has(word) and if step == :joined { weight > 0 } else { weight < 0 }
    }
    :move(seen) => {
      earlier = record[..influence.move].get(seen) else return false
      earlier.step == step
        and grounds.sightings.has(Sighting { who: earlier.who(), step: step.as_seen() })
        and square.parts[grounds.who].can_see.has(earlier.who())
        and last_move(record[..influence.move], earlier.who()) == seen
    }
    :speech(at) => {
      speech = square.speeches.get(at) else return false
      step == :left
        and grounds.sightings.has(Sighting { who: speech.who, step: :spoke_up })
        and square.parts[grounds.who].can_see.has(speech.who)
        and lasts(speech, record[..influence.move])
        and ongoing_speech(record[..influence.move], square.speeches, speech.who) == at
    }
  }
}

// They joined, and would have done so with nothing on that side of the scales but their own scrap.
spec fn would_have_come_anyway(decision: Decision) -> Bool {
  grounds = decision.grounds
  calming = grounds.heard.filter(word => word.weight(grounds.who, grounds.scrap) < 0)
  words = calming.sum(word => Int(word.weight(grounds.who, grounds.scrap)))
  people = grounds.sightings.sum(seen => match seen.step {
    :joined => 0
    :left => -1
    :spoke_up => -Int(seen.who.respect)
  })

  decision.step == Step.joined and grounds.scrap.weight() + words + people > 0
}

fn leans_to(step: Step, weight: Int) -> Bool {
  match step {
    :joined => weight > 0
    :left => weight < 0
  }
}

// Whether they joined on a scrap that outweighed everything against it. They would have come
// anyway, so it would be unfair to blame whoever they happened to see.
pub fn is_on_own_account(decision: Decision) -> Bool {
  claim result == would_have_come_anyway(decision)

  grounds = decision.grounds
  against = grounds.heard.sum(word => min(Int(grounds.weight_of(word)), 0))
    + grounds.sightings.sum(seen => min(Int(seen.weight()), 0))
  decision.step == Step.joined and grounds.scrap.weight() + against > 0
}
