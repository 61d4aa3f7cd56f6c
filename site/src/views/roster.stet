// Everyone in the square, as buttons. It's the picture for those who can't use the picture.
import icons { Icon }
import ../game
import ../rules/cast { Who }
import ../words/roles { known_role }

pub view Roster() {
  live queuing = game.morning.square.queue.people
  live others =
    game.morning.square.present().filter(who => not @queuing.has(who)).sorted_by(who => who.title)

  <section class="roster" aria-label="Who is where" tabindex="-1">
    <h2>"In the queue"</h2>
    <ol id="queue">
      for who in @queuing key who { <Name who={who}/> }
    </ol>
    <h2>"Elsewhere"</h2>
    <ul id="elsewhere">
      for who in @others key who { <Name who={who}/> }
    </ul>
  </section>
}

view Name(who: Who) {
  live role = known_role(game.morning, who)
  live is_speaking_up = game.morning.square.is_speaking_up(who)

  <li>
    <button
      class="plain name"
      style.background-color={@role.color}
      aria-description="{@role.label}{if @is_speaking_up { ", speaking up" } else { "" }}"
      aria-pressed={game.chosen == who}
      disabled={game.morning.talking_to is some(other) and other != who}
      on.click={
        game.choose(who)
        Window.focus("card")
      }
    >
      {who.title}
      if @is_speaking_up {
        <span class="speaking" title="Speaking up"><Icon name={icons.message_circle}/></span>
      }
    </button>
  </li>
}
