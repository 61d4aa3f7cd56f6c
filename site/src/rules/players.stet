// Ways of playing a morning, for the dealer, for hindsight and for the tests. Each lets the time
// pass afterward, until the clerk's next turn or noon.
import ./advice { advice_for, best_word }
import ./cast { Who }
import ./evidence { Fact }
import ./morning { Morning, Setup }

// The morning as the clerk comes out.
pub fn opening(setup: Setup) -> Morning {
  var morning = Morning(setup)
  morning.pass_time()
  morning
}

pub fn talk(edit morning: Morning, who: Who, told: Fact? = none) {
  morning.approach(who)
  morning.take_leave(told)
  morning.pass_time()
}

// Hears what `who` has to say, and only then chooses the most calming thing to tell them.
pub fn have_a_word(edit morning: Morning, who: Who) {
  morning.approach(who)
  morning.take_leave(best_word(morning, who))
  morning.pass_time()
}

// Asks `who` to speak up for the bank.
pub fn enlist(edit morning: Morning, who: Who) {
  morning.approach(who)
  morning.ask_to_speak_up()
  morning.pass_time()
}

pub fn announce(edit morning: Morning) {
  morning.announce()
  morning.pass_time()
}

pub fn wait_a_turn(edit morning: Morning) {
  morning.wait()
  morning.pass_time()
}

pub fn wait_until_noon(edit morning: Morning) {
  morning.wait_until_noon()
  morning.pass_time()
}

// Spends a turn as the head cashier would.
pub fn follow_advice(edit morning: Morning) {
  advice = advice_for(morning)
  if advice is :enlist(who, _) {
    enlist(edit morning, who)
  } else if advice.person() is some(who) {
    have_a_word(edit morning, who)
  } else {
    wait_a_turn(edit morning)
  }
}

pub fn follow_advice_until_noon(edit morning: Morning) {
  morning.pass_time()
  while morning.is_clerk_free() { follow_advice(edit morning) }
}
