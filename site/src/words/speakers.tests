// What the paper says of each speaker, on examples and then against a plain account of the morning.
import random { Rng }
import ../rules/days { Address, setup_for }
import ../rules/evidence { Hunch }
import ../rules/influence { influences }
import ../rules/morning { Morning, Setup }
import ../rules/players { announce, enlist, opening, talk, wait_until_noon }
import ../rules/plays { Turn, played_until_noon, take_turn }
import ../rules/square { Part }
import ./report { headline, story }

test "a speaker who helped to move someone is thanked for just that, even after the announcement" {
  var morning = opening(setup_for(2))
  talk(edit morning, :tom)
  talk(edit morning, :maud, told: :late_bus)
  enlist(edit morning, :maud)
  if each(false, true) { announce(edit morning) }
  wait_until_noon(edit morning)
  expect story(morning)[3]
    .contains("Aunt Maud spoke up for the bank, which helped to move Canon Plum.")
}

test "a speaker who joins the queue after all can be said to have moved nobody" {
  var morning = opening(setup_for(2))
  talk(edit morning, :tom)
  talk(edit morning, :thrale, told: :late_bus)
  enlist(edit morning, :thrale)
  announce(edit morning)
  wait_until_noon(edit morning)
  expect story(morning)[3].contains("Miss Thrale spoke up for the bank, but it moved nobody.")
}

test "the story names every speaker, in the order in which they spoke up" {
  var setup = setup_for(1)
  setup.parts[:tubb].can_see = [:posy, :alfie]
  setup.parts[:quill] = Part { scrap: :hunch(:nothing) }
  var morning = opening(setup)
  for who in [Who.quill, :alfie] { enlist(edit morning, who) }
  wait_until_noon(edit morning)
  expect story(morning)[3].starts_with(
    "The junior clerk had a word with Nurse Quill and Alfie. Nurse Quill spoke up for the bank, but it moved nobody. Alfie spoke up for the bank, which helped to move Mrs Tubb. When"
  )
}

test "the Canon is thanked for keeping the Colonel out, and no arrow comes of it" {
  var morning = opening(setup_for(379))
  talk(edit morning, :posy)
  for who in [Who.maud, :okafor] { talk(edit morning, who, told: :late_bus) }
  enlist(edit morning, :plum)
  announce(edit morning)
  expect not morning.square.queue.has(:brace) and morning.square.grounds_of(:brace).balance() == -1

  for who in [Who.dobbs, :thrale] { talk(edit morning, who, told: :late_bus) }
  expect morning.is_over() and headline(morning.outcome()) == "Savings Bank Stands Firm"
  expect story(morning)[3]
    .contains("Canon Plum spoke up for the bank, which kept Colonel Brace out of the queue.")
  expect not influences(morning.square, :left).any(arrow => arrow.cause is :speech(_))
}

test "a speaker keeps out only those who would have joined" {
  (announces, effect) = each(
    (true, "which kept Miss Thrale, Mr Gudgeon and Mrs Tubb out of the queue"),
    (false, "but it moved nobody"),
  )
  var morning = opening(setup_for(229))
  talk(edit morning, :posy)
  talk(edit morning, :maud, told: :late_bus)
  enlist(edit morning, :plum)
  if announces { announce(edit morning) }
  wait_until_noon(edit morning)
  expect story(morning)[3].contains("Canon Plum spoke up for the bank, {effect}.")
}

test "someone who joins in the end wasn't kept out" {
  (tells_lomax, effect) =
    each((false, "which kept Mr Lomax out of the queue"), (true, "but it moved nobody"))
  var morning = opening(setup_for(40))
  talk(edit morning, :tom)
  for who in [Who.maud, :plum, :lark] { talk(edit morning, who, told: :late_bus) }
  enlist(edit morning, :quill)
  announce(edit morning)
  if tells_lomax { talk(edit morning, :lomax, told: :explanation(:telegram)) }
  wait_until_noon(edit morning)
  has_joined = morning.square.record.any(decision => {
    decision.who() == :lomax and decision.step == :joined and decision.seen_at() == 56
  })

  expect has_joined == tells_lomax
  expect story(morning)[3].contains("Nurse Quill spoke up for the bank, {effect}.")
}

// Goes by the clerk's deeds, the clock and who can see whom, and not by the speeches or sightings.
fn effect_of(morning: Morning, speaker: Who) -> Text {
  var counts_for = Map<Who, Int>(), speaking = Set<Who>(), turn = 0
  var moved = Set<Who>(), kept_out = List<Who>()
  for decision in morning.square.record {
    while turn < morning.turns and morning.start_of_turn(turn) <= decision.minute {
      if morning.deeds[turn] is :ask_to_speak_up(who) { speaking.add(who) }
      turn += 1
    }

    who = decision.who()
    watched = morning.square.parts[who].can_see
    is_listening = watched.has(speaker) and speaking.has(speaker)
    in_silence = decision.grounds.scrap.weight()
      + decision.grounds.weight_of_words()
      + watched.sum(other => {
        if other != speaker and speaking.has(other) { return -Int(other.respect) }
        counts_for.get(other) else 0
      })

    match decision.step {
      some(:joined) => {
        counts_for[who] = who.respect
        _ = speaking.swap_remove(who)
        kept_out.retain(other => other != who)
      }
      some(:left) => {
        counts_for[who] = -1
        if is_listening { moved.add(who) }
      }
      none => {
        is_outside = (counts_for.get(who) else 0) <= 0
        if is_outside and is_listening and in_silence > 0 and not kept_out.has(who) {
          kept_out.push(who)
        }
      }
    }
  }

  if moved.size > 0 { return "which helped to move {names(moved.keys())}" }
  if kept_out.size > 0 { return "which kept {names(kept_out)} out of the queue" }
  "but it moved nobody"
}

// Returns what was said of each.
fn expect_fair_credit(morning: Morning) -> List<Text> {
  speakers =
    morning.deeds.filter_map(deed => if deed is :ask_to_speak_up(who) { who } else { none })
  printed = story(morning)[3]
  Set.of(speakers).keys().map(speaker => {
    effect = effect_of(morning, speaker)
    expect printed.contains(" {speaker.title} spoke up for the bank, {effect}.")
    effect
  })
}

test "each speaker is credited with just what they did" (address: Address, turns: List<Turn>) {
  _ = expect_fair_credit(played_until_noon(address, turns))
}

// Eight people who watch each other closely. Half of them come after the clerk's first turn.
fn small_town(edit rng: Rng) -> Setup {
  people = rng.sample(Who.all, 8)
  var parts = Map<Who, Part>()
  for i, who in people {
    parts[who] = Part {
      scrap: match i {
        0 => :ticket
        1 => :explanation(:sacks)
        7 => :scare(:sacks)
        else => :hunch(rng.sample(Hunch.all, 1)[0])
      },
      can_see: rng.sample(people.filter(other => other != who), rng.between(2, 4)),
      arrives_at: if i < 4 { 0 } else { rng.between(1, 40) },
    }
  }

  Setup { parts, turns: 12, till: 2 }
}

// A dealt morning seldom has anyone kept out, and hardly ever several at different times.
test "so is each speaker in a small town, where minds change often" {
  set_time_limit(2m)
  var rng = random.new(1), effects = List<Text>()
  for _ in 0..2000 {
    var morning = Morning(small_town(edit rng))
    while not morning.is_over() {
      person = u8(rng.below(256))
      turns: List<Turn> = [:take_hint, :enlist(person), :chat(person, u8(rng.below(3))), :announce]
      take_turn(edit morning, rng.sample(turns, 1)[0])
    }

    effects.append(expect_fair_credit(morning))
  }

  for kind in ["which helped", "which kept", "but it moved nobody"] {
    expect effects.count(effect => effect.starts_with(kind)) >= 100
  }
}
