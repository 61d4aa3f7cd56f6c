// The panel beside the square, where the clerk decides what to do.
import icons { Icon }
import ../clock
import ../game
import ../navigation
import ../rules/advice { advice_for }
import ../rules/morning { minutes_a_turn }
import ../top_of_page { scroll_to_top }
import ../words/calendar { morning_heading }
import ../words/dialogue { fact_line }
import ../words/guidance { advice_line, news }
import ../words/report { verdict }
import ./card { Card }

pub view Desk() {
  // The turn on which a hint was last asked for. It has to outlast a word that's backed out of.
  var hinted_turn: Int? = none

  <aside id="desk" class="desk" aria-label="Your notebook" tabindex="-1">
    if game.morning.is_over() { <Noon/> }
    if game.chosen is some(who) {
      <Card who={who}/>
    } else if game.morning.deeds.is_empty() {
      <Briefing/>
    } else if not game.morning.is_over() {
      <KnownFacts/>
    }
    <p class="news" role="status">
      if game.acted_at is some(minute) and game.morning.talking_to is none {
        {news(game.morning, minute)}
      }
    </p>
    if game.morning.talking_to is none and not game.morning.is_over() {
      <Footer hinted_turn={edit @hinted_turn}/>
    }
  </aside>
}

view Briefing() {
  live till = game.morning.till

  <section class="notes">
    <h2>{morning_heading(navigation.address)}</h2>
    <p>"The bus stop is outside the savings bank, and people are drawing conclusions."</p>
    <p>
      "You are the junior clerk. The doors open at noon, and the till can pay "
      <b>{@till.with_noun("depositor", "depositors")}</b>
      ". Any more than that, and it really is a run."
    </p>
    <p>
      "You have time for " <b>"{game.morning.turns} conversations"</b>
      ". Find out who knows something, and who is only copying."
    </p>
    <p class="prompt">
      if game.morning.is_clock_running() {
        "Watch from the steps. Who looks at whom before they join?"
      } else {
        "Pick anyone in the square to have a word."
      }
    </p>
  </section>
}

view Noon() {
  <section class="notes">
    <h2>"Noon, and here is the bus"</h2>
    <p id="verdict">{verdict(game.morning)}</p>
    <button
      class="primary"
      autofocus
      on.click={
        game.read_paper()
        Window.focus("paper")
        scroll_to_top()
      }
    >
      <Icon name={icons.newspaper}/>"Read the evening paper"
    </button>
  </section>
}

view KnownFacts() {
  live facts = game.morning.facts()

  <section class="notes">
    <h2>"What you can tell people"</h2>
    if @facts.is_empty() {
      <p>"Nothing yet. Somebody in this square must know something."</p>
    } else {
      <ul id="facts">
        for i, fact in @facts key i { <li>{fact_line(fact)}</li> }
      </ul>
    }
  </section>
}

// The head cashier's advice costs nothing, but after Monday it has to be asked for.
view Counsel(edit hinted_turn: Int?) {
  live turn: Int = game.morning.deeds.size
  live advice = advice_for(game.morning)

  if navigation.address == :day(1) or @hinted_turn == @turn {
    <p class="counsel"><b>"The head cashier whispers: "</b>{advice_line(@advice)}</p>
  } else {
    <button class="link" on.click={@hinted_turn = @turn}>"Ask the head cashier for a hint"</button>
  }
}

view Footer(edit hinted_turn: Int?) {
  live is_busy = not game.can_spend_turn

  <footer>
    if game.morning.is_clock_running() {
      <button class="link" on.click={clock.skip_ahead()}>"Skip ahead"</button>
    } else {
      <Counsel hinted_turn={edit @hinted_turn}/>
    }
    <button disabled={@is_busy or game.morning.has_announced()} on.click={game.announce()}>
      <Icon name={icons.megaphone}/>"Announce that the bank is sound"
    </button>
    <div class="waits">
      <button disabled={@is_busy} on.click={game.wait(is_until_noon: false)}>
        "Wait {minutes_a_turn} minutes"
      </button>
      <button disabled={@is_busy} on.click={game.wait(is_until_noon: true)}>
        "Wait until noon"
      </button>
    </div>
  </footer>
}
