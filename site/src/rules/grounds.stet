// How a person decides. A decision is a function of its Grounds, so nothing else can enter it.
import ./cast { Who }
import ./evidence { Scrap, Weight, Word }

// The two moves that anyone can make.
pub type Step = joined | left

// The last thing that someone was seen to do.
pub type SeenStep = joined | left | spoke_up

pub table Step.as_seen(self) -> SeenStep {
  :joined => :joined
  :left   => :left
}

pub data Sighting { who: Who, step: SeenStep }

pub data Grounds { who: Who, scrap: Scrap, heard: List<Word> = [], sightings: List<Sighting> = [] }

// Someone in the queue counts for as much as they're respected. Someone who has given up on it
// counts a little against, and someone who speaks up for the bank counts all their respect against.
pub fn Sighting.weight(self) -> Weight {
  claim if @step == :joined { result > 0 } else { result < 0 }
  claim if @step == :spoke_up { result + @who.respect == 0 }

  match @step {
    :joined => @who.respect
    :left => -1
    :spoke_up => -@who.respect
  }
}

pub fn Grounds.weight_of(self, word: Word) -> Weight { word.weight(@who, @scrap) }

pub fn Grounds.weight_of_words(self) -> Int { @heard.sum(word => Int(@weight_of(word))) }

pub fn Grounds.balance(self) -> Int {
  @scrap.weight() + @weight_of_words() + @sightings.sum(seen => Int(seen.weight()))
}

// On a tie, people have better things to do than queue.
pub fn Grounds.favour_queuing(self) -> Bool {
  // Other claims rest on this, so it's held to a sum of its own, which leaves nothing out.
  spec words = @heard.sum(word => Int(word.weight(@who, @scrap)))
  spec people = @sightings.sum(seen => Int(seen.weight()))
  claim result == (@scrap.weight() + words + people > 0)

  @balance() > 0
}
