// The title, and the days of the week.
import icons { Icon }
import ../navigation
import ../progress
import ../rules/days { Day, last_weekday }
import ../rules/morning { Outcome }
import ../sound
import ../words/calendar { day_name, morning_name }
import ../words/report { headline }
import ./handbook { Handbook }

pub view Masthead() {
  var is_handbook_open = false
  live number = if navigation.address is :day(day) and day > last_weekday {
    some(day)
  } else {
    none
  }

  live is_market_day = navigation.address is :market(_)

  <header>
    <h1>"What Is Everyone Waiting For"</h1>
    <nav aria-label="Mornings">
      for day in 1..=last_weekday { <Weekday day={day}/> }
      <button
        class="plain"
        aria-current={if @number is not none { "page" }}
        on.click={navigation.go_to_any_morning()}
      >
        <Icon name={icons.dices}/>
        if @number is some(number) { "No. {number}" } else { "Any morning" }
      </button>
      <button
        class="plain"
        aria-current={if @is_market_day { "page" }}
        on.click={navigation.go_to_any_market()}
      >
        <Icon name={icons.store}/>
        if @is_market_day { {morning_name(navigation.address)} } else { "Market day" }
      </button>
      <button class="plain" on.click={@is_handbook_open = true}>
        <Icon name={icons.book_open}/>"Rules"
      </button>
      <button class="plain" aria-label="Sound" aria-pressed={sound.is_on} on.click={sound.toggle()}>
        <Icon name={if sound.is_on { icons.volume_2 } else { icons.volume_x }}/>
      </button>
    </nav>
  </header>
  if @is_handbook_open { <Handbook on.close={@is_handbook_open = false}/> }
}

table stars(outcome: Outcome?) -> Str {
  some(:calm) => "★★"
  some(:held) => "★☆"
  _           => "☆☆"
}

view Weekday(day: Day) {
  live best = progress.best_on(day)

  <a
    href="?day={day}"
    aria-label={day_name(day)}
    aria-description={@best.map(outcome => "Best so far: {headline(outcome)}")}
    aria-current={if navigation.address == :day(day) { "page" }}
  >
    "{day_name(day).first_bytes(3)} " <small>{stars(@best)}</small>
  </a>
}
