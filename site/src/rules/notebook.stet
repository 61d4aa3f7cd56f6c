// What the clerk has found out about each person. It has nothing on anyone who hasn't been asked.
import ./cast { Who }
import ./grounds { Grounds }
import ./morning { Morning }

// `grounds` is kept up to date, since the clerk can see the same people as they can. `lead` is
// whoever can explain the scare that they had, and `companions` are those who want the same bus.
pub data Note { grounds: Grounds, can_see: List<Who>, lead: Who?, companions: List<Who> = [] }

pub fn note_on(morning: Morning, who: Who) -> Note? {
  claim (result is none) == not morning.met.has(who)

  if not morning.met.has(who) { return none }
  square = morning.square
  Note {
    grounds: square.grounds_of(who),
    can_see: square.parts[who].can_see.filter(other => square.is_present(other)),
    lead: lead_from(morning, who),
    companions: companions_of(morning, who),
  }
}

pub fn notes(morning: Morning) -> List<Note> {
  morning.met.filter_map(who => note_on(morning, who))
}

fn lead_from(morning: Morning, who: Who) -> Who? {
  :scare(rumour) = morning.scrap_of(who) else return none
  morning.square.parts.keys().first_where(other => morning.scrap_of(other) == :explanation(rumour))
}

fn companions_of(morning: Morning, who: Who) -> List<Who> {
  if morning.scrap_of(who) != :ticket { return [] }
  morning.square.present().filter(other => other != who and morning.scrap_of(other) == :ticket)
}
