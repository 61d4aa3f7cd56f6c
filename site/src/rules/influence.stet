// Who joined or left because of whom. The evening paper draws these and nothing else.
import ./evidence { Word }
import ./grounds { Sighting, Step }
import ./record { Decision, last_move }
import ./square { Square }

// A move is named by its place in the record, since one person may join more than once.
pub type Cause = move(Int) | word(Word)

pub data Influence { cause: Cause, move: Int }

// The causes of every move that was this `step`.
pub fn influences(square: Square, step: Step) -> List<Influence> {
  claim every influence in result { really_entered(influence, square, step) }

  var found = List<Influence>()
  for move, decision in square.record {
    invariant every influence in found { really_entered(influence, square, step) }

    if decision.step != step or is_on_own_account(decision) { continue }
    grounds = decision.grounds
    for word in grounds.heard {
      invariant every influence in found { really_entered(influence, square, step) }

      if leans_to(step, grounds.weight_of(word)) {
        found.push(Influence { cause: :word(word), move })
      }
    }

    for seen in grounds.sightings {
      invariant every influence in found { really_entered(influence, square, step) }

      if seen.step != step { continue }
      earlier = last_move(square.record[..move], seen.who) else continue
      found.push(Influence { cause: :move(earlier), move })
    }
  }

  found
}

// The cause was among the grounds of the decision, and weighed the way that it went. If it was
// someone's move, that person could be seen, and had made it first and not yet gone back on it.
spec fn really_entered(influence: Influence, square: Square, step: Step) -> Bool {
  record = square.record
  decision = record.get(influence.move) else return false
  grounds = decision.grounds
  if decision.step != step { return false }
  match influence.cause {
    :word(word) => {
      weight = grounds.weight_of(word)
      grounds.heard.has(word) and if step == :joined { weight > 0 } else { weight < 0 }
    }
    :move(seen) => {
      earlier = record[..influence.move].get(seen) else return false
      earlier.step == step
        and grounds.sightings.has(Sighting { who: earlier.who(), step })
        and square.parts[grounds.who].can_see.has(earlier.who())
        and last_move(record[..influence.move], earlier.who()) == seen
    }
  }
}

fn leans_to(step: Step, weight: Int) -> Bool {
  match step {
    :joined => weight > 0
    :left => weight < 0
  }
}

// Whether they joined on a scrap that outweighed everything against it. They would have come
// anyway, so it would be unfair to blame whoever they happened to see.
pub fn is_on_own_account(decision: Decision) -> Bool {
  grounds = decision.grounds
  against = grounds.heard.sum(word => min(Int(grounds.weight_of(word)), 0))
    + grounds.sightings.sum(seen => min(Int(seen.weight()), 0))
  decision.step == Step.joined and grounds.scrap.weight() + against > 0
}
