// How a morning is won by someone who knows everything. The dealer keeps a town only if this gets
// two stars, and the paper prints it.
import ./cast { Who }
import ./morning { Deed, Morning, Setup }
import ./players {
  announce, enlist, follow_advice_until_noon, have_a_word, opening, talk, wait_a_turn,
  wait_until_noon,
}
import ./square { Parts }

pub data Fright { witness: Who, frightened: Who }

pub fn witnessed_frights(parts: Parts) -> List<Fright> {
  parts.keys().filter_map(frightened => {
    :scare(rumour) = parts[frightened].scrap else return none
    witness = try parts.keys().first_where(who => parts[who].scrap == :explanation(rumour))
    Fright { witness, frightened }
  })
}

// Goes straight to each witness, and on to whoever had the fright.
pub fn after_explaining(take morning: Morning, frights: [Fright]) -> Morning {
  for fright in frights {
    have_a_word(edit morning, fright.witness)
    have_a_word(edit morning, fright.frightened)
  }

  morning
}

// Hears of the bus, gets whoever the `loner` watches out of the queue, and has them speak up.
fn talk_round(edit morning: Morning, loner: Who) {
  neighbour = morning.square.parts[loner].can_see[0]
  have_a_word(edit morning, morning.square.queue.people[0])
  if morning.square.queue.has(neighbour) { have_a_word(edit morning, neighbour) }
  if morning.square.can_speak_up(neighbour) { enlist(edit morning, neighbour) }
  if morning.square.queue.has(loner) { have_a_word(edit morning, loner) }
}

// Plays as someone who has read the paper already, and then goes by the hints.
pub fn with_hindsight(start: Morning) -> Morning {
  parts = start.square.parts
  frights = witnessed_frights(parts)
  var morning = after_explaining(start, frights)
  for who, part in parts {
    if part.scrap is :scare(_) and not frights.any(fright => fright.frightened == who) {
      talk_round(edit morning, who)
    }
  }

  follow_advice_until_noon(edit morning)
  morning
}

// A conversation, and the minute at which to begin it.
pub data Call { minute: Int, who: Who, deed: Deed }

// These get two stars, if any other turns are spent waiting.
pub fn winning_calls(setup: Setup) -> List<Call> {
  start = opening(setup)
  var deeds = with_hindsight(start).deeds

  // A turn that made no difference would teach nothing.
  for turn in reverse 0..deeds.size {
    fewer = deeds[..turn] + deeds[turn + 1..]
    if is_calm_after(copy start, fewer) { deeds = fewer }
  }

  var calls = List<Call>()
  for turn, deed in deeds {
    who = deed.person() else continue
    calls.push(Call { minute: start.start_of_turn(turn), who, deed })
  }

  calls
}

fn is_calm_after(take morning: Morning, deeds: [Deed]) -> Bool {
  for deed in deeds {
    match deed {
      :talk(who, told) => talk(edit morning, who, told: told)
      :ask_to_speak_up(who) => enlist(edit morning, who)
      :announce => announce(edit morning)
      :wait => wait_a_turn(edit morning)
    }
  }

  // A deed that couldn't be done isn't written down.
  if morning.deeds != deeds { return false }
  wait_until_noon(edit morning)
  morning.outcome() == :calm
}
