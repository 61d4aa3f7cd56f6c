// Why a market day can't get two stars unless somebody speaks up.
import ./cast { Who }
import ./evidence { Word }
import ./grounds { Grounds }
import ./morning { Morning, noon }
import ./record { last_grounds }
import ./square { Parts, is_sound }

// They come before noon with a fright that had no witness, are wary, and watch one person at most.
// The fright is 4, and all that can count against it is 2 for the bus and 1 for giving up.
pub fn is_loner(who: Who, parts: Parts) -> Bool {
  part = parts.get(who) else return false
  :scare(rumour) = part.scrap else return false
  0 <= part.arrives_at < noon
    and parts.all((_, other) => other.scrap != :explanation(rumour))
    and who.is_wary
    and part.can_see.size <= 1
}

pub proof fn two_stars_take_a_speaker(morning: Morning, loner: Who) {
  require is_loner(loner, morning.square.parts) and morning.is_over()
  require not morning.deeds.any(deed => deed is :ask_to_speak_up(_))
  claim morning.square.queue.has(loner)
  claim if morning.outcome() returns outcome { outcome != :calm }

  square = morning.square
  prove every speech in square.speeches {
    square.speeches.count(other => other.who == speech.who) > 0
  }

  prove square.speeches.is_empty()
  at = square.record.find_last_where(decision => decision.who() == loner) else return
  grounds = square.record[at].grounds
  prove last_grounds(square.record, loner) == grounds
  prove is_sound(square.record[at], square.record[..at], square.speeches, square.parts)
  prove every word in grounds.heard { square.has_heard(loner, word) }
  only_the_bus_calms(grounds.heard, grounds)
  prove grounds.sightings.size <= 1
  prove every seen in grounds.sightings { seen.weight() >= -1 }
  prove grounds.favour_queuing()
}

proof fn only_the_bus_calms(words: [Word], grounds: Grounds) {
  require every later in 0..words.size { not words[..later].has(words[later]) }
  require every word in words {
    word.weight(grounds.who, grounds.scrap) >= if word == :fact(:late_bus) { -2 } else { 0 }
  }

  claim words.sum(word => Int(word.weight(grounds.who, grounds.scrap)))
    >= if words.has(:fact(:late_bus)) { -2 } else { 0 }

  if words.size > 0 { only_the_bus_calms(words[..words.size - 1], grounds) }
}
