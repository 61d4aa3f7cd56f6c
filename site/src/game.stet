// The morning that's being played, and the clock that drives it.
import ./navigation
import ./progress
import ./rules/cast { Who }
import ./rules/days { setup_at }
import ./rules/evidence { Fact }
import ./rules/morning { Morning }
import ./sound
import ./top_of_page { forget_old_place, scroll_to_top }
import ./words/speech

// A minute in which someone joins or leaves lasts long enough to watch.
const eventful_minute = 1s
const quiet_minute = 130ms

// How long a press may still be on its way to a button that has gone.
const reaction_time = 500ms

pub live setup = setup_at(navigation.address)

pub var morning = Morning(@setup)

// This counts up whenever a morning starts, so that the picture and the clock start with it.
pub var attempts = 0

// Whose card is showing. It's free to look at anyone's.
pub var chosen: Who? = none

// The last thing that the chosen person said, if the clerk has only just left them.
pub var reply: Text? = none

// The minute at which the clerk last spent a turn.
pub var acted_at: Int? = none

pub var is_reading_paper = false

// Whether the buttons that spend a turn can be pressed.
pub live can_spend_turn = @morning.is_clerk_free() and not let_late_press_pass.running

// Whether a double click on Never mind may still have its second half to come.
pub live has_just_backed_out = let_double_click_pass.running

task follow_address {
  restart on navigation.address

  start_again()
  await next_draw()
  forget_old_place()
}

task strike_noon {
  run while @morning.is_over()

  sound.chime_noon()
  if navigation.address is :day(day) { progress.record(day, @morning.outcome()) }
}

task run_clock {
  run while @morning.is_clock_running()
  restart on @attempts

  await sleep(500ms)
  loop {
    lengths = pass_minute()
    sound.play_queue(lengths)
    if not @morning.is_clock_running() { let_late_press_pass() }
    await sleep(if lengths.is_empty() { quiet_minute } else { eventful_minute })
  }
}

// When the clock stops by itself, Skip ahead goes, and another button may slide into its place.
action let_late_press_pass() {
  restart if running

  await sleep(reaction_time)
}

// Returns how long the queue was after each move in that minute.
fn pass_minute() -> List<Int> {
  known = @morning.square.record.size
  var length: Int = @morning.square.queue.people.size, lengths = List<Int>()
  @morning.pass_minute()
  for decision in @morning.square.record[known..] {
    step = decision.step else continue
    length += if step == :joined { 1 } else { -1 }
    lengths.push(length)
  }

  lengths
}

pub fn skip_ahead() { @morning.pass_time() }

// A conversation has to be ended first.
pub fn choose(who: Who?) {
  if @morning.talking_to is not none or who == @chosen { return }
  @chosen = who
  @reply = none
}

pub fn approach(who: Who) {
  choose(who)
  @morning.approach(who)
  @reply = none
}

pub fn take_leave(told: Fact?) {
  who = @morning.talking_to else return
  @morning.take_leave(told)
  @acted_at = @morning.square.minute
  @reply = speech.reply(@morning.square.grounds_of(who), told, @morning.square.queue.has(who))
}

pub fn ask_to_speak_up() {
  @morning.ask_to_speak_up()
  @acted_at = @morning.square.minute
  @reply = speech.agreement
}

pub fn back_out() {
  @morning.back_out()
  let_double_click_pass()
}

action let_double_click_pass() {
  restart if running

  await sleep(reaction_time)
}

pub fn announce() {
  @morning.announce()
  @acted_at = @morning.square.minute
  choose(none)
}

pub fn wait(is_until_noon: Bool) {
  if is_until_noon { @morning.wait_until_noon() } else { @morning.wait() }
  @acted_at = @morning.square.minute
}

pub fn read_paper() { @is_reading_paper = @morning.is_over() }

pub fn start_again() {
  @morning = Morning(@setup)
  @attempts += 1
  @chosen = none
  @reply = none
  @acted_at = none
  @is_reading_paper = false

  // The queue starts to form at once, and has to be watched.
  scroll_to_top()
}
