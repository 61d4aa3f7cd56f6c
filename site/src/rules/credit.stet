// Whom a speaker is credited with: those whom they helped to move, and those whom they kept out.
import ./cast { Who }
import ./grounds { Grounds, Sighting, Step }
import ./influence { influences }
import ./record { last_step, lasts }
import ./square { Square }

// Everyone in whose leaving it weighed that `speaker` spoke up.
pub fn swayed_by(square: Square, speaker: Who) -> List<Who> {
  claim every who in result { has_weighed_speech(square, who, speaker) }

  swayed = influences(square, :left)
    .filter(influence => influence.cause is :speech(at) and square.speeches[at].who == speaker)
  Set.of(swayed.map(influence => square.record[influence.move].who())).keys()
}

// Everyone who stayed out of the queue because `speaker` spoke up, in the order in which they were
// first kept out.
pub fn kept_out_by(square: Square, speaker: Who) -> List<Who> {
  claim every who: Who {
    result.has(who) == was_kept_out(square, who, speaker, square.record.size)
  }

  claim every later in 0..result.size { not result[..later].has(result[later]) }

  // Nobody is thanked for someone who is queuing after all, or who took no notice of them.
  claim every who in result {
    not square.queue.has(who) and has_weighed_speech(square, who, speaker)
  }

  var kept_out = List<Who>()
  for at, decision in square.record {
    invariant every who: Who { kept_out.has(who) == was_kept_out(square, who, speaker, at) }
    invariant every later in 0..kept_out.size { not kept_out[..later].has(kept_out[later]) }

    who = decision.who()
    if decision.step == Step.joined {
      kept_out.retain(other => other != who)
    } else if is_held_back(square, at, speaker) and not kept_out.has(who) {
      kept_out.push(who)
    }
  }

  kept_out
}

// Whether that decision was to stay out, and would have been to join had `speaker` been silent.
fn is_held_back(square: Square, at: Int, speaker: Who) -> Bool {
  require 0 <= at < square.record.size
  claim result == stayed_out_for(square, at, speaker)

  decision = square.record[at]
  grounds = decision.grounds
  speaking = Sighting { who: speaker, step: :spoke_up }
  is_staying_out = decision.step is none and not grounds.favour_queuing()
  if not is_staying_out or not grounds.sightings.has(speaking) { return false }

  others = Grounds { ..grounds, sightings: grounds.sightings.filter(seen => seen != speaking) }
  had_given_up = last_step(square.record[..at], speaker) == Step.left
  silence: Int = if had_given_up { Sighting { who: speaker, step: :left }.weight() } else { 0 }
  others.balance() + silence > 0
}

// They stayed out for `speaker` in one of the first `count` decisions, and joined in none after it.
spec fn was_kept_out(square: Square, who: Who, speaker: Who, count: Int) -> Bool {
  any at in 0..count {
    square.record[at].who() == who
      and stayed_out_for(square, at, speaker)
      and every later in at + 1..count {
        square.record[later].who() != who or square.record[later].step != Step.joined
      }
  }
}

spec fn stayed_out_for(square: Square, at: Int, speaker: Who) -> Bool {
  (decision, earlier) = (square.record[at], square.record[..at])
  grounds = decision.grounds
  speaking = Sighting { who: speaker, step: :spoke_up }
  silent = if last_step(earlier, speaker) == Step.left { -1 } else { 0 }
  people = grounds.sightings.sum(seen => if seen == speaking { 0 } else { Int(seen.weight()) })
  last_step(earlier, grounds.who) != Step.joined
    and decision.step is none
    and grounds.sightings.has(speaking)
    and grounds.scrap.weight() + grounds.weight_of_words() + people + silent > 0
}

// They can see `speaker`, and had the speaking up on their scales while it was going on.
spec fn has_weighed_speech(square: Square, who: Who, speaker: Who) -> Bool {
  square.parts[who].can_see.has(speaker) and any at, decision in square.record {
    decision.who() == who
      and decision.grounds.sightings.has(Sighting { who: speaker, step: :spoke_up })
      and square.speeches.any(
        speech => speech.who == speaker and lasts(speech, square.record[..at])
      )
  }
}
