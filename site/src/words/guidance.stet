// What the clerk is told between turns.
import ../rules/advice { Advice }
import ../rules/cast { Who }
import ../rules/grounds { Step }
import ../rules/morning { Morning }
import ../rules/record { last_step }
import ../rules/square { Square }
import ./phrases { names }

pub fn advice_line(advice: Advice) -> Text {
  match advice {
    :ask_the_front(who) => "Somebody started this queue. Ask {who.title} what it's for."
    :sound_out(who) if who.respect > 1 =>
      "People look up to {who.title}. Move the one, and others may follow."
    :sound_out(who) =>
      "Nobody joins because of the people behind them. Try {who.title}, near the front."
    :trace(who, follower) => "{follower.title} is watching {who.title}. Go upstream."
    :enlist(who, follower) =>
      "{follower.title} is watching {who.title}. Ask {who.title} to speak up for the bank."
    :mention_bus_to(who) => "{who.title} is wavering. A word about the bus would do it."
    :follow_lead(who) => "You were told to ask {who.title}. So ask."
    :explain_to(who) => "You know what {who.title} really saw. Go and explain."
    :wait => "I can think of nothing more. Stand still, and look solvent."
  }
}

// What has happened to the queue from the minute `since` onward.
pub fn news(morning: Morning, since: Int) -> Text {
  (left, joined) = (movers(morning.square, since, :left), movers(morning.square, since, :joined))

  var sentences = List<Text>()
  if not left.is_empty() { sentences.push("{names(left)} left the queue.") }
  if not joined.is_empty() { sentences.push("{names(joined)} joined the queue.") }
  if sentences.is_empty() and not morning.is_clock_running() { return "Nobody has moved." }
  sentences.join(" ")
}

// Someone who has moved both ways is named only for the later move.
fn movers(square: Square, since: Int, step: Step) -> List<Who> {
  // Whoever is said to have joined is in the queue, and whoever is said to have left isn't.
  claim every who in result { square.queue.has(who) == (step == :joined) }

  moves = square.record.filter(decision => decision.minute >= since and decision.step == step)
  people = Set.of(moves.map(decision => decision.who())).keys()
  people.filter(who => last_step(square.record, who) == step)
}
