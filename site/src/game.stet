// The morning that's being played, and the clock that drives it.
import ./rules/days { setup_for }
import ./rules/morning { Morning }

// A minute in which someone joins or leaves lasts long enough to watch.
const eventful_minute = 850ms
const quiet_minute = 130ms

pub var morning = Morning(setup_for(1))

task run_clock {
  run while @morning.is_clock_running()

  await sleep(500ms)
  loop {
    known = @morning.square.record.size
    @morning.pass_minute()
    is_eventful = @morning.square.record[known..].any(decision => decision.step is not none)
    await sleep(if is_eventful { eventful_minute } else { quiet_minute })
  }
}
