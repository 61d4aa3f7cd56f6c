// The clock, which runs between the clerk's turns, and strikes noon.
import ./game
import ./navigation
import ./progress
import ./sound
import ./stray_presses

// The clock waits this long before it starts. stray_presses.stet counts on that.
const first_pause = 500ms

// A minute in which someone joins or leaves lasts long enough to watch.
const eventful_minute = 1s
const quiet_minute = 130ms

task run_clock {
  run while game.morning.is_clock_running()
  restart on game.attempts

  await sleep(first_pause)
  loop {
    lengths = pass_minute()
    sound.play_queue(lengths)
    if not game.morning.is_clock_running() { stray_presses.look_out_for(:late_press) }
    await sleep(if lengths.is_empty() { quiet_minute } else { eventful_minute })
  }
}

// Returns how long the queue was after each move in that minute.
fn pass_minute() -> List<Int> {
  known = game.morning.square.record.size
  var length: Int = game.morning.square.queue.people.size, lengths = List<Int>()
  game.pass_minute()
  for decision in game.morning.square.record[known..] {
    step = decision.step else continue
    length += if step == :joined { 1 } else { -1 }
    lengths.push(length)
  }

  lengths
}

pub fn skip_ahead() { game.pass_time() }

task strike_noon {
  run while game.morning.is_over()

  sound.chime_noon()
  if navigation.address is :day(day) { progress.record(day, game.morning.outcome()) }
}
