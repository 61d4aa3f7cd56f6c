// The clerk's morning: a few turns before noon, and what can be done with each.
import ./cast { Who }
import ./evidence { Fact, Scrap }
import ./square { Parts, Square }

// Minutes count from eleven o'clock.
pub const noon = 60
pub const minutes_a_turn = 5

pub type Turns = Int where 1 <= it <= noon / minutes_a_turn

// `till` is how many depositors the bank can pay when its doors open at noon.
pub data Setup { parts: Parts, turns: Turns, till: Size }

pub type Deed = talk(who: Who, told: Fact?) | announce | wait

// From worst to best.
pub type Outcome = run | held | calm

pub type Morning {
  pub readonly square: Square,
  pub readonly turns: Turns,
  pub readonly till: Size,
  pub readonly deeds: List<Deed> = [],
  pub readonly met: List<Who> = [],
  pub readonly talking_to: Who? = none,
}
  // The clerk gets no more turns than the morning has, and the clock stops for each of them.
  claim @deeds.size <= @turns
  claim @square.minute <= noon - (@turns - @deeds.size) * minutes_a_turn
  claim if @talking_to is not none { @deeds.size < @turns }
  // Nobody has been told a fact unless the clerk first had it from someone who knew.
  claim every who: Who {
    every fact: Fact {
      if @square.has_heard(who, :fact(fact)) { is_known(fact, @met, @square.parts) }
    }
  }

fn is_known(fact: Fact, met: [Who], parts: Parts) -> Bool {
  met.any(who => parts.get(who) is some(part) and part.scrap.fact() == fact)
}

pub fn Morning.new(setup: Setup) -> Morning {
  Morning { square: Square(setup.parts), turns: setup.turns, till: setup.till }
}

pub fn Morning.turns_left(self) -> Int { @turns - @deeds.size }

// The minute at which a turn begins, counting turns from zero. The last one ends at noon.
pub fn Morning.start_of_turn(self, turn: Int) -> Int { noon - (@turns - turn) * minutes_a_turn }

pub fn Morning.is_clock_running(self) -> Bool { @square.minute < @start_of_turn(@deeds.size) }

pub fn Morning.is_over(self) -> Bool { @square.minute == noon }

pub fn Morning.is_clerk_free(self) -> Bool {
  not @is_clock_running() and @turns_left() > 0 and @talking_to is none
}

pub fn Morning.has_announced(self) -> Bool { @deeds.has(:announce) }

pub fn Morning.scrap_of(self, who: Who) -> Scrap { @square.parts[who].scrap }

// What the clerk has learned, in the order of learning it.
pub fn Morning.facts(self) -> List<Fact> {
  Set.of(@met.filter_map(who => @scrap_of(who).fact())).keys()
}

// Whether the clerk knows `fact`, and it would be news to `who`.
pub fn Morning.can_tell(self, who: Who, fact: Fact) -> Bool {
  is_known(fact, @met, @square.parts)
    and @scrap_of(who).fact() != fact
    and not @square.has_heard(who, :fact(fact))
}

pub fn Morning.outcome(self) -> Outcome {
  waiting = @square.depositors().size
  if waiting == 0 { :calm } else if waiting <= @till { :held } else { :run }
}

pub fn Morning.pass_minute(edit self) {
  if @is_clock_running() { @square.pass_minute() }
}

pub fn Morning.pass_time(edit self) {
  while @is_clock_running() { @square.pass_minute() }
}

// Each of the clerk's actions does nothing if it isn't possible just now.

// The clerk hears all that `who` knows, and the turn is committed to them.
pub fn Morning.approach(edit self, who: Who) {
  // To be asked a question is no evidence of anything.
  claim identical(@square, old @square)

  if not @is_clerk_free() or not @square.is_present(who) { return }
  @talking_to = who
  if not @met.has(who) { @met.push(who) }
}

// Ends the conversation, after passing on one fact or none.
pub fn Morning.take_leave(edit self, told: Fact?) {
  who = @talking_to else return
  if told is some(fact) {
    if not @can_tell(who, fact) { return }
    @square.tell(who, :fact(fact))
  }

  @talking_to = none
  @deeds.push(:talk(who, told))
}

// It can be read once, and only those who are in the square hear it.
pub fn Morning.announce(edit self) {
  if not @is_clerk_free() or @has_announced() { return }
  for who in @square.present() { @square.tell(who, :announcement) }
  @deeds.push(:announce)
}

pub fn Morning.wait(edit self) {
  if @is_clerk_free() { @deeds.push(:wait) }
}

pub fn Morning.wait_until_noon(edit self) {
  if not @is_clerk_free() { return }
  while @turns_left() > 0 { @deeds.push(:wait) }
}
