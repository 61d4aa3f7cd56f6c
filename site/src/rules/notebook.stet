// What the clerk has found out about each person. It has nothing on anyone who hasn't been asked.
import ./cast { Who }
import ./evidence { Fact, Scrap }
import ./grounds { Grounds }
import ./morning { Morning }

// `grounds` is kept up to date, since the clerk can see the same people as they can. `lead` is
// whoever can explain the scare that they had, if anyone can, and `companions` are those who want
// the same bus.
pub data Note { grounds: Grounds, can_see: List<Who>, lead: Who?, companions: List<Who> = [] }

pub fn note_on(morning: Morning, who: Who) -> Note? {
  claim (result is none) == not morning.met.has(who)
  claim if result is some(note) { is_what_they_tell(note, morning, who) }

  if not morning.met.has(who) { return none }
  square = morning.square
  Note {
    grounds: square.grounds_of(who),
    can_see: square.parts[who].can_see.filter(other => square.is_present(other)),
    lead: lead_from(morning, who),
    companions: companions_of(morning, who),
  }
}

// They had a fright that nobody in the square can explain.
pub fn Note.has_no_witness(self) -> Bool { @grounds.scrap is :scare(_) and @lead is none }

// A note is about one person. All that it gives away of others' scraps is who can explain that
// person's fright, if anyone can, and who wants the same bus.
spec fn is_what_they_tell(note: Note, morning: Morning, who: Who) -> Bool {
  parts = morning.square.parts
  part = parts.get(who) else return false
  scrap = part.scrap
  is_their_own = note.grounds.who == who
    and note.grounds.scrap == scrap
    and (every other in note.can_see { part.can_see.has(other) })
  is_their_witness = if note.lead is some(witness) {
    scrap is :scare(rumour) and parts.get(witness)?.scrap == Scrap.explanation(rumour)
  } else if scrap is :scare(rumour) {
    every _, other in parts { other.scrap != Scrap.explanation(rumour) }
  } else {
    true
  }

  are_their_companions = every other in note.companions {
    scrap == :ticket and parts.get(other)?.scrap == Scrap.ticket
  }

  // This is true of any Note as it's declared today, and guards against a new field. One that was
  // given a default and then filled in could carry a secret to the hints, and the proof would fail
  // here until this function said what it may hold.
  has_no_other_field = note == Note {
    grounds: note.grounds,
    can_see: note.can_see,
    lead: note.lead,
    companions: note.companions,
  }

  is_their_own and is_their_witness and are_their_companions and has_no_other_field
}

pub fn notes(morning: Morning) -> List<Note> {
  claim result.size == morning.met.size
  claim every note in result {
    morning.met.has(note.grounds.who) and is_what_they_tell(note, morning, note.grounds.who)
  }

  morning.met.filter_map(who => note_on(morning, who))
}

// The notes, and what anyone can see from the bank's steps.
pub data Notebook {
  notes: List<Note>,
  queue: List<Who>,
  present: List<Who>,
  turns_left: Int,
  is_market_day: Bool,
}

pub fn Notebook.new(morning: Morning) -> Notebook {
  Notebook {
    notes: notes(morning),
    queue: morning.square.queue.people,
    present: morning.square.present(),
    turns_left: morning.turns_left(),
    is_market_day: morning.is_market_day,
  }
}

pub fn Notebook.has_met(self, who: Who) -> Bool { @notes.any(note => note.grounds.who == who) }

pub fn Notebook.facts(self) -> List<Fact> { @notes.filter_map(note => note.grounds.scrap.fact()) }

fn lead_from(morning: Morning, who: Who) -> Who? {
  :scare(rumour) = morning.scrap_of(who) else return none
  morning.square.parts.keys().first_where(other => morning.scrap_of(other) == :explanation(rumour))
}

fn companions_of(morning: Morning, who: Who) -> List<Who> {
  claim every other in result { morning.square.parts.get(other)?.scrap == Scrap.ticket }

  if morning.scrap_of(who) != :ticket { return [] }
  morning.square.present().filter(other => other != who and morning.scrap_of(other) == :ticket)
}
