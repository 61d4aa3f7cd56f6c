// What the head cashier would do next. He goes by the queue and the clerk's notebook alone, so a
// morning that he can win is one that can be won without luck or a second try.
import ./cast { Who }
import ./evidence { Fact }
import ./grounds { Grounds, Sighting }
import ./morning { Morning }
import ./notebook { Note, Notebook, note_on, notes }

pub type Advice =
  | explain_to(Who)
  | follow_lead(Who)
  | ask_the_front(Who)
  | mention_bus_to(Who)
  | trace(who: Who, follower: Who)
  | enlist(who: Who, follower: Who)
  | sound_out(Who)
  | wait

pub fn Advice.person(self) -> Who? {
  match self {
    :explain_to(who) | :follow_lead(who) | :ask_the_front(who) => who
    :mention_bus_to(who) | :trace(who, _) | :enlist(who, _) | :sound_out(who) => who
    :wait => none
  }
}

pub fn advice_for(morning: Morning) -> Advice {
  if morning.square.depositors().is_empty() { :wait } else { advice_from(Notebook(morning)) }
}

// Two mornings that look the same on the page get the same hint, whatever else differs.
pub proof fn hints_use_no_secrets(one: Morning, other: Morning) {
  require one.square.queue.people == other.square.queue.people
  require one.square.present() == other.square.present()
  require one.turns_left() == other.turns_left()
  require one.is_market_day == other.is_market_day
  claim if advice_for(one) returns hint and advice_for(other) returns other_hint {
    is_same_count = one.square.depositors().size == other.square.depositors().size
    if is_same_count and identical(notes(one), notes(other)) { hint == other_hint }
  }
}

fn advice_from(known: Notebook) -> Advice {
  queuers = known.notes.filter(note => known.queue.has(note.grounds.who))
  about_rumours(known, queuers)
    else about_speakers(known, queuers)
    else about_the_bus(known, queuers)
    else about_strangers(known, queuers)
    else :wait
}

fn about_rumours(known: Notebook, queuers: [Note]) -> Advice? {
  facts = known.facts()
  for note in queuers {
    if most_calming(facts, note.grounds) is some(:explanation(_)) {
      return Advice.explain_to(note.grounds.who)
    }

    lead = note.lead else continue
    if not known.has_met(lead) and known.present.has(lead) and known.turns_left >= 2 {
      return Advice.follow_lead(lead)
    }
  }

  none
}

// It's only for market days, so that the other mornings keep their hints, and with them their
// towns.
fn about_speakers(known: Notebook, queuers: [Note]) -> Advice? {
  if not known.is_market_day { return none }
  pairs = queuers.flat_map(note => {
    note.can_see
      .filter(who => not known.queue.has(who) and would_be_moved_by(who, note.grounds, known))
      .map(who => (who, note.grounds.who))
  })

  (speaker, follower) = try pairs.max_by(((who, _)) => who.respect)
  Advice.enlist(speaker, follower)
}

// Whether `speaker` would tip these scales, either at once or with a word about the bus to follow.
fn would_be_moved_by(speaker: Who, grounds: Grounds, known: Notebook) -> Bool {
  speaking = Sighting { who: speaker, step: :spoke_up }
  sightings = grounds.sightings.filter(seen => seen.who != speaker) + [speaking]
  (before, after) = (grounds.balance(), Grounds { ..grounds, sightings }.balance())
  has_time_for_bus =
    known.turns_left >= 2 and known.facts().has(:late_bus) and would_calm(:late_bus, grounds)
  bus = grounds.weight_of(:fact(:late_bus))
  after <= 0 < before or (has_time_for_bus and after + bus <= 0 < before + bus)
}

fn about_the_bus(known: Notebook, queuers: [Note]) -> Advice? {
  if not known.facts().has(:late_bus) {
    front = try known.queue.first_where(who => not known.has_met(who))
    return Advice.ask_the_front(front)
  }

  wavering = queuers.filter(note => {
    grounds = note.grounds
    would_calm(:late_bus, grounds) and grounds.balance() + grounds.weight_of(:fact(:late_bus)) <= 0
  })

  Advice.mention_bus_to((try wavering.max_by(note => note.grounds.who.respect)).grounds.who)
}

// Goes upstream of anyone who has been met, or else starts with the most respected.
fn about_strangers(known: Notebook, queuers: [Note]) -> Advice? {
  passengers = queuers.flat_map(note => note.companions)
  strangers = known.queue.filter(who => not known.has_met(who) and not passengers.has(who))
  for who in strangers {
    follower = queuers.first_where(note => note.can_see.has(who)) else continue
    return Advice.trace(who, follower.grounds.who)
  }

  Advice.sound_out(try strangers.max_by(who => who.respect))
}

// The most calming thing that the clerk could say to `who`, if there is one.
pub fn best_word(morning: Morning, who: Who) -> Fact? {
  most_calming(morning.facts(), (try note_on(morning, who)).grounds)
}

fn most_calming(facts: [Fact], grounds: Grounds) -> Fact? {
  facts.filter(fact => would_calm(fact, grounds)).min_by(fact => grounds.weight_of(:fact(fact)))
}

fn would_calm(fact: Fact, grounds: Grounds) -> Bool {
  not grounds.heard.has(:fact(fact)) and grounds.weight_of(:fact(fact)) < 0
}
