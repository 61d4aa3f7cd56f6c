// Someone's grounds, set out as the two pans of a pair of scales.
import ../rules/evidence { Scrap, Word }
import ../rules/grounds { Grounds, Sighting }
import ./lines { subject, topic }

pub data Reason { label: Text, weight: Int }

// The reasons add up to the balance that the person goes by.
pub fn reasons(grounds: Grounds) -> List<Reason> {
  claim result.sum(reason => reason.weight) == grounds.balance()

  var all: List<Reason> = [
    Reason { label: scrap_label(grounds.scrap), weight: grounds.scrap.weight() },
  ]
  all.extend(grounds.heard.map(word => Reason {
    label: word_label(word),
    weight: grounds.weight_of(word),
  }))

  all.extend(grounds.sightings.map(seen => Reason {
    label: sighting_label(seen),
    weight: seen.weight(),
  }))

  all
}

fn scrap_label(scrap: Scrap) -> Text {
  match scrap {
    :ticket => "A bus to catch"
    :hunch(_) => "Own hunch"
    :scare(rumour) => "Saw {subject(rumour)}"
    :explanation(rumour) => "Knows about {subject(rumour)}"
  }
}

pub fn word_label(word: Word) -> Text {
  match word {
    :announcement => "The announcement"
    :fact(fact) => "Told of {topic(fact)}"
  }
}

fn sighting_label(seen: Sighting) -> Text {
  match seen.step {
    :joined => "{seen.who.title} queuing"
    :left => "{seen.who.title} gave up"
    :spoke_up => "{seen.who.title} speaking up"
  }
}
