// The evening paper's account of the morning.
import ../rules/cast { Who }
import ../rules/evidence { Rumour, Scrap }
import ../rules/influence { Influence }
import ../rules/morning { Morning, Outcome }
import ../rules/square { Square }
import ../rules/summary { copiers, largest_following, peak }
import ./lines { subject, topic, truth }
import ./phrases { clock_time, listed, names }
import ./speakers { sentences_on_speakers }

pub table headline(outcome: Outcome) -> Str {
  :run  => "Run on the Savings Bank"
  :held => "Savings Bank Stands Firm"
  :calm => "Bus Late"
}

pub table subhead(outcome: Outcome) -> Str {
  :run  => "Till runs dry at noon. Bank was perfectly sound until then"
  :held => "All who asked were paid, and are expected to pay it back in tomorrow"
  :calm => "Nothing else happens. Junior clerk thought to have had a quiet day"
}

// How things stand as the doors open.
pub fn verdict(morning: Morning) -> Text {
  waiting = morning.square.depositors()
  match morning.outcome() {
    :calm => "When the doors opened at noon, nobody wanted a penny."
    :held => "When the doors opened at noon, the till paid {names(waiting)}."
    :run => "When the doors opened at noon, {waiting.size} people wanted their money, and the till could pay {morning.till}."
  }
}

pub fn story(morning: Morning) -> List<Text> {
  [delay(morning), frights(morning), copying(morning), ending(morning)]
}

fn holders_of(morning: Morning, scrap: Scrap) -> List<Who> {
  morning.square.present().filter(who => morning.scrap_of(who) == scrap)
}

fn delay(morning: Morning) -> Text {
  highest = peak(morning.square)
  "The Number 9 bus was delayed today by geese. {names(holders_of(morning, :ticket))} waited for it "
    + "outside the savings bank, and by {clock_time(highest.minute)} there were "
    + "{highest.depositors} others waiting there for their money."
}

fn frights(morning: Morning) -> Text {
  Rumour.all
    .filter_map(rumour => {
      frightened = try holders_of(morning, :scare(rumour)).first()
      "{frightened.title} took fright at {subject(rumour)}. {truth(rumour)}, {source(morning, rumour)}."
    })
    .join(" ")
}

fn source(morning: Morning, rumour: Rumour) -> Text {
  witness = holders_of(morning, :explanation(rumour)).first()
    else return "though nobody in the square could have said so"
  if morning.met.has(witness) {
    "as {witness.title} told the clerk"
  } else {
    "as {witness.title} could have told anyone who asked"
  }
}

fn copying(morning: Morning) -> Text {
  said = "Another {copiers(morning.square).size} joined who knew nothing against the bank at all."
  following = largest_following(morning.square) else return said
  "{said} Nobody was more copied than {following.leader.title}, who drew in {names(following.followers)}."
}

fn ending(morning: Morning) -> Text {
  var sentences: List<Text> = [clerks_part(morning)]
  sentences.append(sentences_on_speakers(morning.square))
  sentences.push(verdict(morning))
  sentences.join(" ")
}

fn clerks_part(morning: Morning) -> Text {
  talks = if morning.met.is_empty() {
    "asked nobody anything"
  } else {
    "had a word with {names(morning.met)}"
  }

  hearers = morning.square.present().filter(who => morning.square.has_heard(who, :announcement))
  if hearers.is_empty() { return "The junior clerk {talks}." }
  alarmed = hearers.count(who => morning.square.grounds_of(who).weight_of(:announcement) > 0)
  "The junior clerk {talks}. An announcement that the bank was sound made {alarmed} of its "
    + "{hearers.size} hearers wonder why it needed saying."
}

// The diagram's arrows into one move, in words.
pub fn because(square: Square, links: [Influence], move: Int) -> Text {
  record = square.record
  causes = links.filter(link => link.move == move).map(link => match link.cause {
    :move(seen) => "{record[seen].who().title}"
    :speech(at) => "{square.speeches[at].who.title} speaking up"
    :word(:announcement) => "the announcement"
    :word(:fact(fact)) => "your word about {topic(fact)}"
  })

  if not causes.is_empty() { return "because of {listed(causes)}" }
  match record[move].grounds.scrap {
    :ticket => "for the bus"
    :scare(rumour) => "because of {subject(rumour)}"
    :hunch(_) | :explanation(_) => "for reasons of their own"
  }
}
