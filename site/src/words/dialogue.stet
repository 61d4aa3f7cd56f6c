// What the clerk and the townspeople say to each other. Their side of it is always made from their
// real grounds.
import ../rules/cast { Who }
import ../rules/evidence { Fact, Scrap }
import ../rules/grounds { Grounds }
import ../rules/morning { Deed }
import ../rules/notebook { Note }
import ./lines { explanation_line, greeting, hunch_line, scare_line, subject, truth }
import ./phrases { names }

pub fn scrap_line(scrap: Scrap) -> Str {
  match scrap {
    :ticket => "The bank? I'm waiting for the Number 9. I hear it's stuck behind some geese."
    :hunch(hunch) => hunch_line(hunch)
    :scare(rumour) => scare_line(rumour)
    :explanation(rumour) => explanation_line(rumour)
  }
}

pub fn fact_line(fact: Fact) -> Text {
  match fact {
    :late_bus => "It's only a queue for the bus."
    :explanation(rumour) => "{truth(rumour)}."
  }
}

pub const farewell = "Good morning, then."
pub const request = "Would you speak up for the bank?"
pub const agreement = "With pleasure. It has never lost a penny of mine, and I shall say so."

// What the clerk says to end a conversation.
pub fn parting_words(deed: Deed) -> Text {
  match deed {
    :talk(_, some(fact)) => fact_line(fact)
    :ask_to_speak_up(_) => request
    :talk(_, none) | :announce | :wait => farewell
  }
}

pub fn testimony(note: Note) -> Text {
  grounds = note.grounds
  var said = "{greeting(grounds.who)} {scrap_line(grounds.scrap)}"
  if note.lead is some(witness) { said.add(" Ask {witness.title}, who was there too.") }
  if note.has_no_witness() { said.add(" Nobody else in this square was there to see it.") }
  if not note.companions.is_empty() { said.add(" It's the same with {names(note.companions)}.") }

  followed = in_the_queue(grounds)
  if grounds.scrap is :hunch(_) and grounds.favour_queuing() and not followed.is_empty() {
    said.add(" Still, {names(followed)} wouldn't queue for nothing.")
  }

  said
}

// What someone says on hearing `told`. It is already among their `grounds`.
pub fn reply(grounds: Grounds, told: Fact?, is_queuing: Bool) -> Text {
  fact = told else return "Good morning to you."
  weight = grounds.weight_of(:fact(fact))
  if weight == 0 { return "I dare say. Will it make the bus come any sooner?" }
  match fact {
    :explanation(rumour) if weight > 0 =>
      "What's all this about {subject(rumour)}? Nobody told me about {subject(rumour)}!"
    _ if not is_queuing => "I'm glad to hear it."
    _ if not grounds.favour_queuing() => "Is that all? Well! I was only stretching my legs."
    _ => "That's as may be. {why_stay(grounds)}"
  }
}

fn why_stay(grounds: Grounds) -> Text {
  if grounds.scrap is :scare(rumour) { return "It doesn't explain {subject(rumour)}." }
  leader = in_the_queue(grounds).max_by(who => who.respect) else return "I've heard too much today."
  "{leader.title} hasn't budged."
}

fn in_the_queue(grounds: Grounds) -> List<Who> {
  grounds.sightings.filter(seen => seen.step == :joined).map(seen => seen.who)
}
