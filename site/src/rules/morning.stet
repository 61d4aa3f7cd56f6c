// The clerk's morning: a few turns before noon, and what can be done with each.
import ./cast { Who }
import ./evidence { Fact, Scrap }
import ./record { continues }
import ./square { Parts, Square }

// Minutes count from eleven o'clock.
pub const noon = 60
pub const minutes_a_turn = 5

pub type Turns = Int where 1 <= it <= noon / minutes_a_turn

// `till` is how many depositors the bank can pay when its doors open at noon.
pub data Setup { parts: Parts, turns: Turns, till: Size, is_market_day: Bool = false }

pub type Deed = talk(who: Who, told: Fact?) | ask_to_speak_up(Who) | announce | wait

pub fn Deed.person(self) -> Who? {
  match self {
    :talk(who, _) | :ask_to_speak_up(who) => who
    :announce | :wait => none
  }
}

// From worst to best.
pub type Outcome = run | held | calm

pub type Morning {
  pub readonly square: Square,
  pub readonly turns: Turns,
  pub readonly till: Size,
  pub readonly is_market_day: Bool,
  pub readonly deeds: List<Deed> = [],
  pub readonly met: List<Who> = [],
  pub readonly talking_to: Who? = none,
}
  // The clerk gets no more turns than the morning has, and the clock stops for each of them.
  claim @deeds.size <= @turns
  claim @square.minute <= noon - (@turns - @deeds.size) * minutes_a_turn
  claim if @talking_to is not none { @deeds.size < @turns }
  // Nobody has been told a fact unless the clerk first had it from someone who knew.
  claim every who: Who {
    every fact: Fact {
      if @square.has_heard(who, :fact(fact)) { has_source(fact, @met, @square.parts) }
    }
  }
  // Someone has heard a fact just when the clerk spent a turn on telling it to them.
  claim every who: Who {
    every fact: Fact {
      @square.has_heard(who, :fact(fact)) == @deeds.has(:talk(who, fact))
    }
  }
  // Someone has spoken up just as often as the clerk spent a turn on asking them to.
  claim every who: Who {
    @square.speeches.count(speech => speech.who == who)
      == @deeds.count(deed => deed == :ask_to_speak_up(who))
  }
  // There's at most one announcement, and it was heard by just those who had arrived by then.
  claim @deeds.count(deed => deed == :announce) <= 1
  claim every who: Who {
    @square.has_heard(who, :announcement)
      == (@deeds.find(:announce) is some(turn)
        and @square.parts.get(who) is some(part)
        and part.arrives_at <= noon - (@turns - turn) * minutes_a_turn)
  }
  // The clerk has met just those on whom a turn was spent, so nothing is learned for free.
  claim every who: Who {
    @met.has(who) == (@talking_to == who or @deeds.any(deed => deed.person() == who))
  }
  claim every who in @met { @square.is_present(who) }
  // Nothing that has been decided or done can be taken back, and the terms never change.
  claim every method {
    continues(@square.record, old @square.record)
      and (old @deeds).size <= @deeds.size
      and @deeds[..(old @deeds).size] == old @deeds
      and (every who in old @met { @met.has(who) })
      and identical(@square.parts, old @square.parts)
      and (@turns, @till, @is_market_day) == (old @turns, old @till, old @is_market_day)
  }

spec fn has_source(fact: Fact, met: [Who], parts: Parts) -> Bool {
  any who in met {
    parts.get(who) is some(part) and match fact {
      :late_bus => part.scrap == :ticket
      :explanation(rumour) => part.scrap == :explanation(rumour)
    }
  }
}

fn is_known(fact: Fact, met: [Who], parts: Parts) -> Bool {
  met.any(who => parts.get(who) is some(part) and part.scrap.fact() == fact)
}

pub fn Morning.new(setup: Setup) -> Morning {
  claim identical(result.square.parts, setup.parts)
    and (result.turns, result.till, result.is_market_day)
      == (setup.turns, setup.till, setup.is_market_day)

  Morning {
    square: Square(setup.parts),
    turns: setup.turns,
    till: setup.till,
    is_market_day: setup.is_market_day,
  }
}

pub fn Morning.turns_left(self) -> Int { @turns - @deeds.size }

// The minute at which a turn begins, counting turns from zero. The last one ends at noon.
pub fn Morning.start_of_turn(self, turn: Int) -> Int { noon - (@turns - turn) * minutes_a_turn }

pub fn Morning.is_clock_running(self) -> Bool { @square.minute < @start_of_turn(@deeds.size) }

pub fn Morning.is_over(self) -> Bool { @square.minute == noon }

pub fn Morning.is_clerk_free(self) -> Bool {
  // Each turn begins on its minute, and the clock waits there until it has been spent.
  spec turns_left = @turns - @deeds.size
  claim result
    == (turns_left > 0
      and @talking_to is none
      and @square.minute == noon - turns_left * minutes_a_turn)

  not @is_clock_running() and @turns_left() > 0 and @talking_to is none
}

pub fn Morning.has_announced(self) -> Bool { @deeds.has(:announce) }

pub fn Morning.scrap_of(self, who: Who) -> Scrap { @square.parts[who].scrap }

// What the clerk has learned, in the order of learning it.
pub fn Morning.facts(self) -> List<Fact> {
  claim every fact: Fact { result.has(fact) == has_source(fact, @met, @square.parts) }

  learned = @met.filter_map(who => @scrap_of(who).fact())
  prove every fact in learned { has_source(fact, @met, @square.parts) }
  prove every fact: Fact {
    if has_source(fact, @met, @square.parts) { learned.has(fact) }
  }

  Set.of(learned).keys()
}

// Whether the clerk knows `fact`, and it would be news to `who`.
pub fn Morning.can_tell(self, who: Who, fact: Fact) -> Bool {
  claim result
    == (has_source(fact, @met, @square.parts)
      and not has_source(fact, [who], @square.parts)
      and not @deeds.has(:talk(who, fact)))

  is_known(fact, @met, @square.parts)
    and @scrap_of(who).fact() != fact
    and not @square.has_heard(who, :fact(fact))
}

// A first word gives away all that someone knows as soon as it opens, so it has to be paid for.
pub fn Morning.can_back_out(self) -> Bool {
  @talking_to is some(who) and @deeds.any(deed => deed.person() == who)
}

pub fn Morning.outcome(self) -> Outcome {
  spec owed = @square.queue.people.count(who => @square.parts[who].scrap != :ticket)
  claim (result == :calm) == (owed == 0)
  claim (result == :run) == (owed > @till)

  waiting = @square.depositors().size
  if waiting == 0 { :calm } else if waiting <= @till { :held } else { :run }
}

pub fn Morning.pass_minute(edit self) {
  claim @square.minute
    == min(old @square.minute + 1, noon - (@turns - @deeds.size) * minutes_a_turn)
  claim @deeds == old @deeds

  if @is_clock_running() { @square.pass_minute() }
}

pub fn Morning.pass_time(edit self) {
  claim @square.minute == noon - (@turns - @deeds.size) * minutes_a_turn
  claim @deeds == old @deeds

  while @is_clock_running() { @square.pass_minute() }
}

// Each of the clerk's actions does nothing if it isn't possible just now.

// The clerk hears all that `who` knows. If they hadn't met, the turn is committed to them.
pub fn Morning.approach(edit self, who: Who) {
  // To be asked a question is no evidence of anything.
  claim identical(@square, old @square)
  claim if old @is_clerk_free() and @square.is_present(who) {
    @talking_to == who
  } else {
    identical(self, old self)
  }

  if not @is_clerk_free() or not @square.is_present(who) { return }
  @talking_to = who
  if not @met.has(who) { @met.push(who) }
}

// Ends the conversation, after passing on one fact or none.
pub fn Morning.take_leave(edit self, told: Fact?) {
  // The deed that's written down is the one that was chosen.
  claim if old @talking_to is some(who) and (if told is some(fact) { old @can_tell(who, fact) }) {
    @deeds == old @deeds + [Deed.talk(who, told)] and @talking_to is none
  } else {
    identical(self, old self)
  }

  who = @talking_to else return
  if told is some(fact) {
    if not @can_tell(who, fact) { return }
    @square.tell(who, :fact(fact))
  }

  @talking_to = none
  @deeds.push(:talk(who, told))
}

// Ends the conversation with a request, in place of a fact. Nobody ever refuses it.
pub fn Morning.ask_to_speak_up(edit self) {
  claim if old @talking_to is some(who)
      and not old @square.queue.has(who)
      and not old @square.is_speaking_up(who) {
    @deeds == old @deeds + [Deed.ask_to_speak_up(who)]
      and @talking_to is none
      and @square.is_speaking_up(who)
  } else {
    identical(self, old self)
  }

  who = @talking_to else return
  if not @square.can_speak_up(who) { return }
  @square.speak_up(who)
  @talking_to = none
  @deeds.push(:ask_to_speak_up(who))
}

// Ends the conversation with nothing said, and the turn still to spend.
pub fn Morning.back_out(edit self) {
  claim if old @talking_to is some(who) and old @deeds.any(deed => deed.person() == who) {
    identical(self, Morning { ..old self, talking_to: none })
  } else {
    identical(self, old self)
  }

  if @can_back_out() { @talking_to = none }
}

// To have another word and back out leaves the very same morning, so nothing that comes after can
// tell, and nothing has been learned. With a stranger, the conversation goes on.
pub proof fn backing_out_leaves_no_trace(before: Morning, who: Who) {
  require before.is_clerk_free() and before.square.is_present(who)
  claim if after_backing_out(before, who) returns after {
    if before.met.has(who) { identical(after, before) } else { after.talking_to == who }
  }
}

fn after_backing_out(take morning: Morning, who: Who) -> Morning {
  morning.approach(who)
  morning.back_out()
  morning
}

// It can be read once, and only those who are in the square hear it.
pub fn Morning.announce(edit self) {
  claim if old @is_clerk_free() and not old @deeds.has(:announce) {
    @deeds == old @deeds + [Deed.announce]
  } else {
    identical(self, old self)
  }

  if not @is_clerk_free() or @has_announced() { return }
  hearers = @square.present()
  for at, who in hearers {
    invariant every other: Who {
      @square.has_heard(other, :announcement) == hearers[..at].has(other)
    }

    @square.tell(who, :announcement)
  }

  @deeds.push(:announce)
  prove @deeds.find(:announce) == (old @deeds).size
  prove every who: Who { hearers.has(who) == @square.is_present(who) }
}

pub fn Morning.wait(edit self) {
  if @is_clerk_free() { @deeds.push(:wait) }
}

pub fn Morning.wait_until_noon(edit self) {
  if not @is_clerk_free() { return }
  while @turns_left() > 0 { @deeds.push(:wait) }
}
