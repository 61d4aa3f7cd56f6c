// What a person can know or be told, and how much it weighs. A weight above zero is a reason to
// queue, and one below zero is a reason not to.
import ./cast { Who }

// Each of these was really seen, and each has an innocent explanation.
pub type Rumour = suitcase | sacks | bonfire | telegram | tape_measure | tears

// The little that most people have to go on. None of it would send anyone to the queue.
pub type Doubt = Int where -3 <= it <= 0

pub table Hunch | weight: Doubt {
  nothing       | 0
  tea_leaves    | 0
  magpie        | 0
  bunions       | 0
  brass         | -1
  geraniums     | -1
  whistling     | -1
  new_pens      | -1
  calendar      | -1
  interest      | -2
  cat           | -2
  grandfather   | -2
  pillars       | -2
  cousin        | -3
  vault         | -3
  auditor       | -3
  flood         | -3
}

// The one private scrap of evidence that a person brings to the square.
pub type Scrap = ticket | hunch(Hunch) | scare(Rumour) | explanation(Rumour)

// Something true that the clerk can learn and pass on.
pub type Fact = late_bus | explanation(Rumour)

// Anything that someone can hear from the clerk.
pub type Word = fact(Fact) | announcement

pub type Weight = Int where -9 <= it <= 9

pub fn Scrap.weight(self) -> Weight {
  match self {
    :ticket => 9
    :hunch(hunch) => hunch.weight
    :scare(_) => 4
    :explanation(_) => -6
  }
}

// What the clerk learns by hearing this scrap.
pub fn Scrap.fact(self) -> Fact? {
  match self {
    :ticket => Fact.late_bus
    :explanation(rumour) => Fact.explanation(rumour)
    :hunch(_) | :scare(_) => none
  }
}

// How much a word weighs with the person who hears it, given the scrap that they already have.
pub fn Word.weight(self, who: Who, scrap: Scrap) -> Weight {
  // Nothing that the clerk says can put someone off their bus.
  claim if scrap == :ticket { result == 0 }

  if scrap == :ticket { return 0 }
  match self {
    :announcement => if who.is_wary { 1 } else { -1 }
    :fact(:late_bus) => -2
    :fact(:explanation(rumour)) if scrap == :scare(rumour) => -7
    :fact(:explanation(rumour)) if scrap == :explanation(rumour) => 0

    // To explain a rumour to someone who hadn't heard it is to spread it.
    :fact(:explanation(_)) => 1
  }
}
