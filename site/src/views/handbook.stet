// The rules, as the player needs them.
import widgets/dialog
import ../rules/morning { minutes_a_turn }
import ../words/roles { Role }

table meaning(role: Role) -> Str {
  :stranger   => "You'll have to ask."
  :passenger  => "Stays whatever you say, costs the bank nothing, and can tell you about the bus."
  :frightened => "Really saw something (+4), and can name someone who was there, or says that nobody was."
  :witness    => "Knows what it really was (−6), and will tell you."
  :copier     => "Has only a hunch (0 to −3), and goes by other people."
}

pub view Handbook(on.close) {
  <dialog.Dialog class="light" aria-label="The clerk's handbook" on.close={on.close()}>
    <h2 tabindex="-1" autofocus>"The clerk's handbook"</h2>
    <h3>"How people decide"</h3>
    <p>
      "Everyone has one scrap of evidence, and can see a few other people. Someone they see in the "
      "queue counts for 1 to 4, by how respected they are, and one who was seen to give up counts "
      "1 against, even with a latecomer. They queue if it all adds up to more than nothing, and think again only when some "
      "of it changes."
    </p>
    <dl>
      for role in Role.all {
        <dt style.background-color={role.color}>{role.label}</dt>
        <dd>{meaning(role)}</dd>
      }
    </dl>
    <h3>"What you can do"</h3>
    <p>
      "In each conversation of {minutes_a_turn} minutes you hear all that they know, and can pass on one thing. "
      "If you've spoken to them before, "
      <b>"Never mind"</b>
      " or Escape backs out without spending the turn, so long as you haven't chosen what to say."
    </p>
    <ul>
      <li><b>"The bus"</b>" counts 2 against queuing."</li>
      <li>
        <b>"An explanation"</b>
        " counts 7 against, with whoever had that fright. With anyone else it counts 1 for, since you've just spread the rumour."
      </li>
      <li>
        <b>"Speaking up"</b>
        " is what you can ask of anyone outside the queue, instead of passing something on. They "
        "always agree, and their own scales don't change. Whoever can see them counts their respect, "
        "1 to 4, against queuing, in place of any 1 for giving up. It lasts until they join the queue."
      </li>
      <li>
        <b>"The announcement"</b>
        " takes a turn, and reaches the whole square. It counts 1 against with the trusting, and 1 for with the wary."
      </li>
    </ul>
    <p>
      "On a "
      <b>"market day"</b>
      ", one fright has no witness, and it takes a respected neighbour to calm it."
    </p>
    <p>
      "You get one star if the till holds at noon, and two if nobody wants a penny. The doors open on "
      "the stroke of noon. A wave takes minutes to spread, and whoever is still standing there counts."
    </p>
    <footer><button class="primary" on.click={on.close()}>"Back to the square"</button></footer>
  </dialog.Dialog>
}
