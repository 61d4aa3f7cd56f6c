// The town square, where people arrive, look at each other and make up their minds.
import ./cast { Who }
import ./evidence { Scrap, Word }
import ./grounds { Grounds, Sighting, Step }
import ./queue { Queue, is_ahead, keeps_order }
import ./record {
  Decision, Speech, continues, last_grounds, last_move, last_step, ongoing_speech, sightings,
}

part proofs/square

// One person's part in a morning. Nobody can take in a whole square, so `can_see` has the few
// faces that they pick out.
pub data Part { scrap: Scrap, can_see: List<Who> = [], arrives_at: Int = 0 }

pub type Parts = Map<Who, Part>

type Heard = Map<Who, List<Word>>

pub type Square {
  pub readonly parts: Parts,
  pub readonly minute: Int = 0,
  pub readonly queue: Queue = Queue(),
  pub readonly record: List<Decision> = [],
  pub readonly speeches: List<Speech> = [],
  heard: Heard = Map(),
}
  // Every decision that has ever been made here kept the rules.
  claim every at in 0..@record.size { is_sound(@record[at], @record[..at], @speeches, @parts) }
  // Nobody has weighed a word that was said to someone else.
  claim every decision in @record {
    every word in decision.grounds.heard {
      @heard.get(decision.who()) is some(words) and words.has(word)
    }
  }
  // However often a word is said, it goes on the scales once.
  claim every _, words in @heard {
    every later in 0..words.size { not words[..later].has(words[later]) }
  }
  claim every decision in @record {
    words = decision.grounds.heard
    every later in 0..words.size { not words[..later].has(words[later]) }
  }
  // Everyone makes up their mind in the minute in which they arrive.
  claim every who, part in @parts {
    if 0 <= part.arrives_at < @minute { @record.any(decision => decision.grounds.who == who) }
  }
  // The queue holds just those whose last step was to join it.
  claim every who: Who { @queue.has(who) == (last_step(@record, who) == Step.joined) }
  // They are also just those whose latest grounds were for queuing.
  claim every who: Who {
    @queue.has(who) == (last_grounds(@record, who) is some(grounds) and grounds.favour_queuing())
  }
  // They stand in the order in which they last joined it.
  claim is_in_order_of_joining(@queue.people, @record)
  // Each speech was begun outside the queue.
  claim every speech in @speeches {
    speech.after <= @record.size and last_step(@record[..speech.after], speech.who) != Step.joined
  }
  // Nothing that happens rewrites the record, or changes anyone's scrap or whom they can see.
  claim every method {
    continues(@record, old @record)
      and (old @speeches).size <= @speeches.size
      and @speeches[..(old @speeches).size] == old @speeches
      and identical(@parts, old @parts)
  }

// The rules for one decision, given those that came before it.
pub spec fn is_sound(
  decision: Decision,
  earlier: [Decision],
  speeches: [Speech],
  parts: Parts,
) -> Bool {
  grounds = decision.grounds
  part = parts.get(grounds.who) else return false
  was_queuing = last_step(earlier, grounds.who) == Step.joined

  is_here = part.arrives_at <= decision.minute
  is_own_evidence = grounds.scrap == part.scrap
  is_what_they_saw = grounds.sightings == sightings(earlier, speeches, part.can_see)
  has_changed = last_grounds(earlier, grounds.who) != grounds
  follows = match decision.step {
    some(:joined) => grounds.favour_queuing() and not was_queuing
    some(:left) => not grounds.favour_queuing() and was_queuing
    none => grounds.favour_queuing() == was_queuing
  }

  is_here and is_own_evidence and is_what_they_saw and has_changed and follows
}

spec fn is_in_order_of_joining(people: [Who], record: [Decision]) -> Bool {
  every first: Who {
    every second: Who {
      if is_ahead(people, first, second) { moved_before(record, first, second) }
    }
  }
}

spec fn moved_before(record: [Decision], first: Who, second: Who) -> Bool {
  last_move(record, first) is some(earlier)
    and last_move(record, second) is some(later)
    and earlier < later
}

// Their latest decision was made on the grounds that they have now.
spec fn is_up_to_date(
  record: [Decision],
  speeches: [Speech],
  who: Who,
  parts: Parts,
  heard: Heard,
) -> Bool {
  part = parts.get(who) else return false
  grounds = last_grounds(record, who) else return false
  grounds.scrap == part.scrap
    and grounds.heard == (heard.get(who) else [])
    and grounds.sightings == sightings(record, speeches, part.can_see)
}

// At some place in the record, from `from` on, they either decided or had nothing new to weigh.
spec fn catches_up(
  record: [Decision],
  speeches: [Speech],
  from: Size,
  who: Who,
  parts: Parts,
  heard: Heard,
) -> Bool {
  claim if result { record.any(decision => decision.grounds.who == who) }

  if record.size < from { return false }
  if is_up_to_date(record, speeches, who, parts, heard) { return true }
  if record.size == from { return false }
  last = record.size - 1
  record[last].grounds.who == who or catches_up(record[..last], speeches, from, who, parts, heard)
}

// It's dated `minute`, and weighs all that has been said to that person.
spec fn is_current(decision: Decision, minute: Int, heard: Heard) -> Bool {
  decision.minute == minute and decision.grounds.heard == (heard.get(decision.grounds.who) else [])
}

pub fn Square.new(take parts: Parts) -> Square { Square { parts } }

pub fn Square.is_present(self, who: Who) -> Bool {
  @parts.get(who) is some(part) and part.arrives_at <= @minute
}

pub fn Square.present(self) -> List<Who> { @parts.keys().filter(who => @is_present(who)) }

// Those who are queuing for their money, and not for the bus.
pub fn Square.depositors(self) -> List<Who> {
  @queue.people.filter(who => @parts[who].scrap != :ticket)
}

// All that `who` has to go on at this moment.
pub fn Square.grounds_of(self, who: Who) -> Grounds {
  // Nobody is swayed by someone out of sight, or is wrong about who is in the queue.
  claim every seen in result.sightings {
    @parts[who].can_see.has(seen.who) and (seen.step == :joined) == @queue.has(seen.who)
  }

  claim every other in @parts[who].can_see {
    if @queue.has(other) { result.sightings.has(Sighting { who: other, step: :joined }) }
  }

  // A speaker weighs with just those who can see them.
  claim every other: Who {
    result.sightings.has(Sighting { who: other, step: :spoke_up })
      == (@parts[who].can_see.has(other) and @is_speaking_up(other))
  }

  claim every word: Word { result.heard.has(word) == @has_heard(who, word) }

  part = @parts[who]
  prove every other: Who { not (@is_speaking_up(other) and @queue.has(other)) }
  heard = @heard.get(who) else []
  Grounds { who, scrap: part.scrap, heard, sightings: sightings(@record, @speeches, part.can_see) }
}

pub fn Square.has_heard(self, who: Who, word: Word) -> Bool {
  @heard.get(who) is some(words) and words.has(word)
}

// To hear the same thing twice is no more evidence than to hear it once.
pub fn Square.tell(edit self, who: Who, word: Word) {
  claim every listener: Who {
    every said: Word {
      @has_heard(listener, said)
        == (old @has_heard(listener, said) or (listener == who and said == word))
    }
  }

  claim identical(self, Square { ..old self, heard: @heard })

  if not @has_heard(who, word) { @heard.get_or_insert(who, []).push(word) }
}

pub fn Square.is_speaking_up(self, who: Who) -> Bool {
  // It ends when the speaker joins the queue.
  claim if result { not @queue.has(who) }

  ongoing_speech(@record, @speeches, who) is not none
}

pub fn Square.can_speak_up(self, who: Who) -> Bool {
  not @queue.has(who) and not @is_speaking_up(who)
}

pub fn Square.speak_up(edit self, who: Who) {
  require @can_speak_up(who)
  claim every other: Who {
    @is_speaking_up(other) == (other == who or old @is_speaking_up(other))
  }

  claim @speeches == old @speeches + [Speech { who, minute: @minute, after: @record.size }]
  claim identical(self, Square { ..old self, speeches: @speeches })

  @speeches.push(Speech { who, minute: @minute, after: @record.size })
}

// Whether `who` is here, and knows or sees something other than when they last decided.
pub fn Square.has_news(self, who: Who) -> Bool {
  claim result
    == (@parts.get(who) is some(part)
      and part.arrives_at <= @minute
      and not is_up_to_date(@record, @speeches, who, @parts, @heard))

  @is_present(who) and last_grounds(@record, who) != @grounds_of(who)
}

// Those who have news as the minute begins think again, one after another. Anyone else whom that
// stirs waits for the next minute, so a panic spreads in waves.
pub fn Square.pass_minute(edit self) {
  claim keeps_order(old @queue.people, @queue.people)
  claim @minute == old @minute + 1
  claim identical(@heard, old @heard) and identical(@speeches, old @speeches)
  claim every at in (old @record).size..@record.size {
    is_current(@record[at], old @minute, @heard)
  }

  // Everyone who is here thinks again, unless their grounds are those that they last decided on.
  claim every who, part in @parts {
    if part.arrives_at <= old @minute {
      catches_up(@record, @speeches, (old @record).size, who, @parts, @heard)
    }
  }

  stirred = @parts.keys().filter(who => @has_news(who))
  prove every later in 0..stirred.size {
    every earlier in 0..later { stirred[earlier] != stirred[later] }
  }

  for at, who in stirred {
    invariant keeps_order(old @queue.people, @queue.people)

    // Nobody has two turns, so nobody can leave and come back within the minute.
    invariant every later in stirred[at..] { @queue.has(later) == old @queue.has(later) }
    invariant continues(@record, old @record)
    invariant every new in (old @record).size..@record.size {
      is_current(@record[new], @minute, @heard)
    }

    invariant every done in stirred[..at] {
      catches_up(@record, @speeches, (old @record).size, done, @parts, @heard)
    }

    spec before = @record
    @reconsider(who)
    prove catches_up(@record, @speeches, (old @record).size, who, @parts, @heard)
    prove every done in stirred[..at] {
      catches_up(@record, @speeches, (old @record).size, done, @parts, @heard)
    } by {
      stays_caught_up(before, @record, @speeches, (old @record).size, done, @parts, @heard)
    }
  }

  prove every who, part in @parts {
    if part.arrives_at <= @minute and not stirred.has(who) {
      catches_up(@record, @speeches, (old @record).size, who, @parts, @heard)
    }
  } by {
    stays_caught_up(old @record, @record, @speeches, (old @record).size, who, @parts, @heard)
  }

  @minute += 1
}

fn Square.reconsider(edit self, who: Who) {
  claim every other: Who { other == who or @queue.has(other) == old @queue.has(other) }
  claim keeps_order(old @queue.people, @queue.people)
  claim @record.size == (old @record).size + if old @has_news(who) { 1 } else { 0 }
  claim every new in (old @record).size..@record.size {
    @record[new].grounds.who == who and is_current(@record[new], @minute, @heard)
  }

  if not @has_news(who) { return }
  grounds = @grounds_of(who)
  step = step_to_take(@queue.has(who), grounds.favour_queuing())
  match step {
    some(:joined) => @queue.join(who)
    some(:left) => @queue.leave(who)
    none => {}
  }

  @record.push(Decision { minute: @minute, grounds, step })
  proof stays_in_order(old @queue.people, @queue.people, old @record, @record, who)
}

table step_to_take(is_queuing: Bool, wants_to: Bool) -> Step? {
  false | true  => Step.joined
  true  | false => Step.left
  _     | _     => none
}
