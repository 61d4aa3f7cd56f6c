// Plays every morning that has an address, since an unfair one can be one in a thousand. The
// players here are kept apart from the dealer's own, so that a slip in those is noticed. That's why
// it has an `opening` and a `talk` too, and mustn't import players.stet.
import ./advice { advice_for, best_word }
import ./cast { Who }
import ./days { last_day, last_market, setup_for, setup_for_market }
import ./evidence { Fact, Rumour, Scrap }
import ./hindsight { Call, winning_calls }
import ./loner { is_loner }
import ./morning { Morning, Setup }
import ./square { Parts }

fn opening(setup: Setup) -> Morning {
  var morning = Morning(setup)
  morning.pass_time()
  morning
}

fn talk(edit morning: Morning, who: Who, told: Fact?) {
  morning.approach(who)
  morning.take_leave(told)
  morning.pass_time()
}

fn wanting_money(morning: Morning) -> Int {
  expect morning.square.minute == 60
  morning.square.queue.people.count(who => morning.square.parts[who].scrap != :ticket)
}

// How many want their money at noon, if the clerk speaks to nobody.
fn after_silence(take morning: Morning, announces_on_turn: Int?) -> Int {
  for turn in 0..morning.turns {
    if turn == announces_on_turn { morning.announce() } else { morning.wait() }
    morning.pass_time()
  }

  wanting_money(morning)
}

fn after_hints(take morning: Morning) -> Int {
  for _ in 0..morning.turns_left() {
    advice = advice_for(morning)
    if advice.person() is some(who) {
      morning.approach(who)
      if advice is :enlist(_, _) {
        morning.ask_to_speak_up()
      } else {
        morning.take_leave(best_word(morning, who))
      }
    } else {
      morning.wait()
    }

    morning.pass_time()
  }

  wanting_money(morning)
}

fn holders(parts: Parts, scrap: Scrap) -> List<Who> {
  parts.keys().filter(who => parts[who].scrap == scrap)
}

// Each fright is explained to whoever had it, and any turns that are left go by the hints.
fn after_explanations(take morning: Morning) -> Int {
  parts = copy morning.square.parts
  for frightened, part in parts {
    :scare(rumour) = part.scrap else continue
    talk(edit morning, holders(parts, :explanation(rumour))[0], none)
    talk(edit morning, frightened, :explanation(rumour))
  }

  after_hints(morning)
}

// Makes each call at its time, and waits out the other turns.
fn after_calls(take morning: Morning, calls: [Call]) -> Int {
  var made = 0
  for turn in 0..morning.turns {
    if calls.get(made) is some(call) and call.minute == morning.square.minute {
      morning.approach(call.who)
      if call.deed is :talk(_, told) { morning.take_leave(told) } else { morning.ask_to_speak_up() }
      expect morning.deeds.get(turn) == call.deed
      made += 1
    } else {
      morning.wait()
    }

    morning.pass_time()
  }

  expect made == calls.size
  wanting_money(morning)
}

fn faults_of_town(parts: Parts, unwitnessed: [Rumour] = []) -> List<Text> {
  var faults = List<Text>()
  for who, part in parts {
    watched = part.can_see
    if watched.size > 4 { faults.push("{who.name} sees more than four") }
    if Set.of(watched).size < watched.size { faults.push("{who.name} sees someone twice") }
    if watched.any(other => other == who or not parts.has(other)) {
      faults.push("{who.name} sees someone who can't be seen")
    }
  }

  // A note and the paper name only one of each.
  for rumour in Rumour.all {
    frightened = holders(parts, :scare(rumour)).size
    witnesses = if unwitnessed.has(rumour) { 0 } else { frightened }
    if frightened > 1 or holders(parts, :explanation(rumour)).size != witnesses {
      faults.push("{rumour.name} hasn't one fright and one witness")
    }
  }

  faults
}

fn faults_of_puzzle(setup: Setup) -> List<Text> {
  morning = opening(setup)
  var faults = List<Text>()
  if after_silence(morning, none) <= setup.till { faults.push("waiting wins") }
  for turn in 0..setup.turns {
    if after_silence(morning, turn) <= setup.till {
      faults.push("the announcement wins on turn {turn + 1}")
    }
  }

  if after_hints(morning) > setup.till { faults.push("the hints lose") }
  if after_calls(morning, winning_calls(setup)) > 0 {
    faults.push("the paper's turns don't earn two stars")
  }

  if not setup.is_market_day and after_explanations(morning) > 0 {
    faults.push("hindsight doesn't earn two stars")
  }

  faults
}

test "every morning is a fair puzzle, in a town where nobody sees more than four" {
  set_time_limit(5m)
  var unfair = List<Text>()
  for day in 1..=last_day {
    setup = setup_for(day)
    faults = faults_of_town(setup.parts) + faults_of_puzzle(setup)
    if faults.first() is some(fault) { unfair.push("{day}: {fault}") }
  }

  expect unfair == []
}

// How many want their money at noon, if the clerk explains these frights and then waits.
fn after_only_explaining(take morning: Morning, rumours: [Rumour]) -> Int {
  parts = copy morning.square.parts
  for rumour in rumours {
    talk(edit morning, holders(parts, :explanation(rumour))[0], none)
    talk(edit morning, holders(parts, :scare(rumour))[0], :explanation(rumour))
  }

  after_silence(morning, none)
}

fn faults_of_market(setup: Setup) -> List<Text> {
  (parts, morning) = (setup.parts, opening(setup))
  frights = Rumour.all.filter(rumour => not holders(parts, :scare(rumour)).is_empty())
  unwitnessed = frights.filter(rumour => holders(parts, :explanation(rumour)).is_empty())
  witnessed = frights.filter(rumour => not unwitnessed.has(rumour))
  (inside, outside) =
    (morning.square.queue.people, parts.keys().filter(who => not morning.square.queue.has(who)))

  var faults = faults_of_town(parts, unwitnessed: unwitnessed) + faults_of_puzzle(setup)
  if (parts.size, setup.turns, setup.till) != (20, 7, 3) { faults.push("the terms are wrong") }
  if frights.size < 2 or unwitnessed.size != 1 { faults.push("the frights are wrong") }
  if witnessed.size > 2 {
    faults.push("there are more orders of explaining than are tried here")
  }

  if parts.any((_, part) => part.arrives_at >= 25) { faults.push("someone is late") }
  if inside.count(who => parts[who].scrap != :ticket) < 10 { faults.push("the queue is short") }
  if outside.count(who => parts[who].scrap is :hunch(_)) < 3 { faults.push("too few look on") }
  if [witnessed, witnessed.reversed()].any(order => after_only_explaining(morning, order) <= 3) {
    faults.push("explaining is enough")
  }

  // It's proved that one such person makes two stars impossible without a speaker.
  if not parts.any((who, _) => is_loner(who, parts)) { faults.push("nobody needs a speaker") }

  faults
}

test "every market day is a fair puzzle, and has all that a market day should" {
  set_time_limit(3m)
  var unfair = List<Text>()
  for market in 1..=last_market {
    faults = faults_of_market(setup_for_market(market))
    if faults.first() is some(fault) { unfair.push("{market}: {fault}") }
  }

  expect unfair == []
}

test "the paper has a respected neighbour speak up on every market day, and the aunt on about half" {
  set_time_limit(3m)
  var aunts_days = 0
  for market in 1..=last_market {
    calls = winning_calls(setup_for_market(market))
    speakers = calls.filter(call => call.deed is :ask_to_speak_up(_)).map(call => call.who)
    expect speakers.any(who => who.respect > 1)
    if speakers.has(:maud) { aunts_days += 1 }
  }

  expect 250 <= aunts_days <= 749
}
