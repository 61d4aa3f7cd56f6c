// Generated mornings, for the tests of whatever is read from one.
import ./advice { advice_for }
import ./cast { Who }
import ./days { Address, setup_at }
import ./morning { Morning }
import ./players { follow_advice, have_a_word, opening, wait_until_noon }

// On a visit the clerk says the best thing. A chat picks someone who is here and something that
// can be said to them, however unwise. To enlist is to ask one of those who can speak up.
pub type Turn =
  | take_hint
  | visit(Who)
  | chat(person: u8, fact: u8)
  | enlist(person: u8)
  | announce
  | wait

pub fn take_turn(edit morning: Morning, turn: Turn) {
  match turn {
    :take_hint => if advice_for(morning) != :wait { follow_advice(edit morning) }
    :visit(who) => have_a_word(edit morning, who)
    :chat(person, fact) => {
      people = morning.square.present()
      who = people[Int(person) % people.size]
      morning.approach(who)
      facts = morning.facts().filter(known => morning.can_tell(who, known))
      morning.take_leave(facts.get(Int(fact) % (facts.size + 1)))
    }
    :enlist(person) => {
      people = morning.square.present().filter(who => morning.square.can_speak_up(who))
      if people.is_empty() { return }
      morning.approach(people[Int(person) % people.size])
      morning.ask_to_speak_up()
    }
    :announce => morning.announce()
    :wait => morning.wait()
  }

  morning.pass_time()
}

pub fn played_until_noon(address: Address, turns: [Turn]) -> Morning {
  var morning = opening(setup_at(address))
  for turn in turns { take_turn(edit morning, turn) }
  wait_until_noon(edit morning)
  morning
}
