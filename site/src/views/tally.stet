// The time, the turns left, how many want their money, and how many the till can pay.
import ../game
import ../words/phrases { clock_time }

pub view Tally() {
  live waiting = game.morning.square.depositors().size

  <dl class="tally">
    <div><dt>"Time"</dt><dd id="time">{clock_time(game.morning.square.minute)}</dd></div>
    <div><dt>"Turns left"</dt><dd id="turns">"{game.morning.turns_left()}"</dd></div>
    <div class={if @waiting > game.morning.till { "too-many" } else { "few-enough" }}>
      <dt>"Want their money"</dt>
      <dd id="waiting">"{@waiting}"</dd>
    </div>
    <div><dt>"The till can pay"</dt><dd id="till">"{game.morning.till}"</dd></div>
  </dl>
}
