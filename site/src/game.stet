// The morning that's being played, and the clerk's turns. clock.stet drives it between them.
import ./navigation
import ./rules/cast { Who }
import ./rules/days { setup_at }
import ./rules/evidence { Fact }
import ./rules/morning { Morning }
import ./stray_presses
import ./top_of_page { forget_old_place, scroll_to_top }
import ./words/dialogue

pub live setup = setup_at(navigation.address)

pub var morning = Morning(@setup)

// This counts up whenever a morning starts, so that the picture and the clock start with it.
pub var attempts = 0

// Whose card is showing. It's free to look at anyone's.
pub var chosen: Who? = none

// The last thing that the chosen person said, if the clerk has only just left them.
pub var reply: Text? = none

// The minute at which the clerk last spent a turn. The desk gives the news from then on.
pub var acted_at: Int? = none

pub var is_reading_paper = false

// Whether the buttons that spend a turn can be pressed.
pub live can_spend_turn = @morning.is_clerk_free() and not stray_presses.is_late_press_due

task follow_address {
  restart on navigation.address

  start_again()
  await next_draw()
  forget_old_place()
}

pub fn start_again() {
  @morning = Morning(@setup)
  @attempts += 1
  @chosen = none
  @reply = none
  @acted_at = none
  @is_reading_paper = false

  // The queue starts to form at once, and has to be watched.
  scroll_to_top()
}

pub fn pass_minute() { @morning.pass_minute() }

pub fn pass_time() { @morning.pass_time() }

// A conversation has to be ended first.
pub fn choose(who: Who?) {
  if @morning.talking_to is not none or who == @chosen { return }
  @chosen = who
  @reply = none
}

pub fn approach(who: Who) {
  choose(who)
  @morning.approach(who)
  @reply = none
}

fn spend_turn(act: fn()) {
  act()
  @acted_at = @morning.square.minute
}

pub fn take_leave(told: Fact?) {
  who = @morning.talking_to else return
  spend_turn(() => @morning.take_leave(told))
  @reply = dialogue.reply(@morning.square.grounds_of(who), told, @morning.square.queue.has(who))
}

pub fn ask_to_speak_up() {
  spend_turn(() => @morning.ask_to_speak_up())
  @reply = dialogue.agreement
}

pub fn back_out() {
  @morning.back_out()
  stray_presses.look_out_for(:second_never_mind)
}

pub fn announce() {
  spend_turn(() => @morning.announce())
  choose(none)
}

pub fn wait(is_until_noon: Bool) {
  spend_turn(() => if is_until_noon { @morning.wait_until_noon() } else { @morning.wait() })
}

pub fn read_paper() { @is_reading_paper = @morning.is_over() }
