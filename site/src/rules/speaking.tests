// What speaking up does, on mornings whose answers the owner has given. What the paper says of it
// is in words/speakers.tests.
import ./cast { Who }
import ./days { Address, setup_for }
import ./grounds { Sighting, Step }
import ./influence { influences }
import ./morning { Morning }
import ./players { announce, enlist, opening, talk, wait_until_noon }
import ./plays { Turn, played_until_noon }
import ./square { Part }

// Each such move from the minute `since` onward, with the minute that the clock then showed.
fn moves(morning: Morning, step: Step, since: Int) -> List<(Int, Who)> {
  morning.square.record
    .filter(decision => decision.step == step and decision.minute >= since)
    .map(decision => (decision.seen_at(), decision.who()))
}

fn balance_on_moving(morning: Morning, who: Who) -> Int? {
  record = morning.square.record
  last = try record.last_where(decision => decision.who() == who and decision.step is not none)
  last.grounds.balance()
}

// Each arrow of leaving, as what it comes from and whom it points to.
fn arrows(morning: Morning) -> List<(Text, Who)> {
  (record, speeches) = (morning.square.record, morning.square.speeches)
  influences(morning.square, :left).map(influence => {
    cause = match influence.cause {
      :move(seen) => "{record[seen].who().name} leaving"
      :speech(at) => "{speeches[at].who.name} speaking at {speeches[at].minute}"
      :word(_) => "clerk"
    }

    (cause, record[influence.move].who())
  })
}

fn causes_of(morning: Morning, who: Who) -> List<Text> {
  arrows(morning).filter(arrow => arrow.1 == who).map(arrow => arrow.0)
}

test "on Tuesday the aunt's leaving doesn't move the Canon, but her speaking up does" {
  var morning = opening(setup_for(2))
  talk(edit morning, :tom)
  talk(edit morning, :maud, told: :late_bus)
  expect moves(morning, :left, 40)[0] == (41, :maud)
  expect morning.square.queue.has(:plum) and morning.square.grounds_of(:plum).balance() == 1

  enlist(edit morning, :maud)
  expect moves(morning, :left, 45) == [(46, :plum)] and balance_on_moving(morning, :plum) == -2
  wait_until_noon(edit morning)
  expect morning.square.depositors().size == 3 and morning.outcome() == :run
  expect causes_of(morning, :plum) == ["maud speaking at 45"]
  expect moves(morning, :left, 40).has((42, :okafor))
  expect causes_of(morning, :okafor) == ["maud leaving"]
}

test "on Thursday the Colonel's speaking up spreads in waves, and the rest keep their order" {
  var morning = opening(setup_for(4))
  talk(edit morning, :posy)
  talk(edit morning, :brace, told: :late_bus)
  enlist(edit morning, :brace)
  expect moves(morning, :left, 40) == [
    (41, :wren), (41, :thrale), (41, :figaro), (42, :dobbs), (42, :mistry), (43, :okafor),
    (43, :grimes), (44, :haddock),
  ]
  expect morning.square.queue.people == [:posy, :tom, :maud, :crumb, :alfie, :gudgeon]
  wait_until_noon(edit morning)
  expect arrows(morning).filter(arrow => arrow.0 == "brace speaking at 40").map(arrow => arrow.1)
    == [:wren, :thrale, :figaro, :okafor, :haddock]
}

test "speaking up ends when the speaker joins the queue" {
  var morning = opening(setup_for(2))
  talk(edit morning, :tom)
  talk(edit morning, :thrale, told: :late_bus)
  enlist(edit morning, :thrale)
  expect morning.square.is_speaking_up(:thrale) and morning.square.minute == 50

  announce(edit morning)
  expect moves(morning, :joined, 50) == [(51, :thrale), (51, :wren)]
  expect balance_on_moving(morning, :thrale) == 1 and not morning.square.is_speaking_up(:thrale)
  expect morning.square.grounds_of(:wren).sightings.has(Sighting { who: :thrale, step: :joined })
  wait_until_noon(edit morning)
  expect morning.square.queue.people == [:tom, :tubb, :dobbs, :thrale, :wren]
  expect not arrows(morning).any(arrow => arrow.0.contains("speaking"))
}

test "a speaker whom nobody can see costs a turn, and makes nobody think again" {
  var morning = opening(setup_for(1))
  decisions = morning.square.record.size
  enlist(edit morning, :alfie)
  expect morning.square.is_speaking_up(:alfie) and morning.square.record.size == decisions
  expect morning.square.grounds_of(:alfie).balance() == -2 and morning.turns_left() == 4
}

test "someone who is speaking up already, or is in the queue, can't be asked" {
  var morning = opening(setup_for(1))
  enlist(edit morning, :alfie)
  who = each(Who.alfie, Who.posy)
  enlist(edit morning, who)
  expect morning.talking_to == who and morning.deeds == [:ask_to_speak_up(:alfie)]
}

test "a speaker who never queued gets an arrow" {
  var setup = setup_for(1)
  setup.parts[:tubb].can_see = [:posy, :alfie]
  setup.parts[:quill] = Part { scrap: :hunch(:nothing) }
  var morning = opening(setup)
  for who in [Who.quill, :alfie] { enlist(edit morning, who) }
  wait_until_noon(edit morning)
  expect causes_of(morning, :tubb) == ["alfie speaking at 40"]
}

// Goes by the clerk's deeds and the clock, as the handbook tells it, and not by the speeches.
test "everyone whom a person can see weighs as the handbook says" (
  address: Address,
  turns: List<Turn>,
) {
  morning = played_until_noon(address, turns)
  var counts_for = Map<Who, Int>(), turn = 0
  for decision in morning.square.record {
    while turn < morning.turns and 60 - 5 * (morning.turns - turn) <= decision.minute {
      if morning.deeds[turn] is :ask_to_speak_up(who) { counts_for[who] = -who.respect }
      turn += 1
    }

    who = decision.who()
    expect decision.grounds.sightings.map(seen => (seen.who, Int(seen.weight())))
      == morning.square.parts[who].can_see.filter_map(other => (other, try counts_for.get(other)))
    if decision.step is some(step) {
      counts_for[who] = if step == :joined { who.respect } else { -1 }
    }
  }
}
