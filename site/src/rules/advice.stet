// What the head cashier would do next. He goes by the queue and the clerk's notebook alone, so a
// morning that he can win is one that can be won without luck or a second try.
import ./cast { Who }
import ./evidence { Fact }
import ./morning { Morning }
import ./notebook { Note, note_on, notes }

pub type Advice =
  | explain_to(Who)
  | follow_lead(Who)
  | ask_the_front(Who)
  | mention_bus_to(Who)
  | trace(who: Who, follower: Who)
  | sound_out(Who)
  | wait

pub fn Advice.person(self) -> Who? {
  match self {
    :explain_to(who) | :follow_lead(who) | :ask_the_front(who) => who
    :mention_bus_to(who) | :trace(who, _) | :sound_out(who) => who
    :wait => none
  }
}

pub fn advice_for(morning: Morning) -> Advice {
  if morning.square.depositors().is_empty() { return :wait }
  queuers = notes(morning).filter(note => morning.square.queue.has(note.grounds.who))
  about_rumours(morning, queuers)
    else about_the_bus(morning, queuers)
    else about_strangers(morning, queuers)
    else :wait
}

fn about_rumours(morning: Morning, queuers: [Note]) -> Advice? {
  for note in queuers {
    who = note.grounds.who
    if best_word(morning, who) is some(:explanation(_)) { return Advice.explain_to(who) }
    lead = note.lead else continue
    if not morning.met.has(lead) and morning.square.is_present(lead) and morning.turns_left() >= 2 {
      return Advice.follow_lead(lead)
    }
  }

  none
}

fn about_the_bus(morning: Morning, queuers: [Note]) -> Advice? {
  if not morning.facts().has(:late_bus) {
    front = try morning.square.queue.people.first_where(who => not morning.met.has(who))
    return Advice.ask_the_front(front)
  }

  wavering = queuers.filter(note => {
    grounds = note.grounds
    morning.can_tell(grounds.who, :late_bus)
      and grounds.balance() + grounds.weight_of(:fact(:late_bus)) <= 0
  })

  Advice.mention_bus_to((try wavering.max_by(note => note.grounds.who.respect)).grounds.who)
}

// Goes upstream of anyone who has been met, or else starts with the most respected.
fn about_strangers(morning: Morning, queuers: [Note]) -> Advice? {
  passengers = queuers.flat_map(note => note.companions)
  strangers =
    morning.square.queue.people.filter(who => not morning.met.has(who) and not passengers.has(who))
  for who in strangers {
    follower = queuers.first_where(note => note.can_see.has(who)) else continue
    return Advice.trace(who, follower.grounds.who)
  }

  Advice.sound_out(try strangers.max_by(who => who.respect))
}

// The most calming thing that the clerk could say to `who`, if there is one.
pub fn best_word(morning: Morning, who: Who) -> Fact? {
  grounds = (try note_on(morning, who)).grounds
  morning.facts()
    .filter(fact => morning.can_tell(who, fact) and grounds.weight_of(:fact(fact)) < 0)
    .min_by(fact => grounds.weight_of(:fact(fact)))
}

// Spends a turn on `who`, says the best thing to them, and lets the five minutes pass.
pub fn have_a_word(edit morning: Morning, who: Who) {
  morning.approach(who)
  morning.take_leave(best_word(morning, who))
  morning.pass_time()
}

pub fn follow_advice_until_noon(edit morning: Morning) {
  morning.pass_time()
  while morning.is_clerk_free() {
    if advice_for(morning).person() is some(who) {
      have_a_word(edit morning, who)
    } else {
      morning.wait()
      morning.pass_time()
    }
  }
}
