// The panel beside the square, where the clerk decides what to do.
import ../game
import ./card { Card }

pub view Desk() {
  <aside class="desk" aria-label="Your notebook">
    if game.chosen is some(who) { <Card who={who}/> } else { <Briefing/> }
    if game.morning.is_clock_running() {
      <button class="ghost" on.click={game.skip_ahead()}>"Skip ahead"</button>
    }
  </aside>
}

view Briefing() {
  <section class="briefing">
    <h2>"The bus is late"</h2>
    <p>"Its stop is outside the savings bank, and people are drawing conclusions."</p>
    <p>"Pick someone in the square, and have a word."</p>
  </section>
}
