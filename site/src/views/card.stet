// One person's card, and the conversation with them.
import browser
import icons { Icon }
import ../game
import ../picture/figure { draw_portrait }
import ../picture/looks { look_of }
import ../picture/pen { fitted_pen, placed }
import ../picture/point { point }
import ../rules/cast { Who }
import ../rules/notebook { Note, note_on }
import ../stray_presses { unless_double_click }
import ../words/dialogue { fact_line, farewell, request, scrap_line, testimony }
import ../words/phrases { names }
import ../words/roles { known_role }
import ./scales { Scales }

pub view Card(who: Who) {
  live is_talking = game.morning.talking_to == who

  <article id="card" class="person" tabindex="-1" aria-label={who.title}>
    <Heading who={who}/>
    if note_on(game.morning, who) is some(note) {
      <Notes note={note} is_talking={@is_talking}/>
    } else {
      <p class="muted">"You don't know what {who.title} has seen, or who they are watching."</p>
    }
    if @is_talking {
      <Replies who={who}/>
    } else if not game.morning.is_over() {
      <button
        class="primary"
        disabled={not game.can_spend_turn}
        on.click={
          game.approach(who)
          Window.focus("card")
        }
      >
        if game.morning.met.has(who) { "Have another word" } else { "Have a word" }
      </button>
    }
  </article>
}

view Heading(who: Who) {
  live role = known_role(game.morning, who)
  live is_queuing = game.morning.square.queue.has(who)

  <header>
    <canvas
      key={(who, @role, @is_queuing)}
      class="portrait"
      aria-hidden="true"
      on.mount={paint_portrait(element, who, @role.color, @is_queuing)}
    ></canvas>
    <hgroup>
      <h2>{who.title}</h2>
      <p>"{who.trade} · counts for {who.respect}"</p>
      <p class="role" style.background-color={@role.color}>{@role.label}</p>
      if game.morning.square.is_speaking_up(who) {
        <p class="speaking"><Icon name={icons.message_circle}/>"Speaking up"</p>
      }
    </hgroup>
    if game.morning.talking_to is none {
      <button class="ghost icon" aria-label="Put the card away" on.click={game.choose(none)}>
        <Icon name={icons.x}/>
      </button>
    }
  </header>
}

fn paint_portrait(canvas: HTMLCanvasElement, who: Who, color: Str, is_worried: Bool) {
  pen = fitted_pen(canvas, 54.0, 54.0) else return
  placed(
    pen,
    point(27.0, 27.0),
    () => draw_portrait(pen, look_of(who), color, is_worried: is_worried),
  )
}

view Notes(note: Note, is_talking: Bool) {
  live words = if is_talking {
    testimony(note)
  } else {
    game.reply else "{scrap_line(note.grounds.scrap)}"
  }

  <blockquote aria-live="polite">{@words}</blockquote>
  <Scales grounds={note.grounds}/>
  <p class="sight">
    if note.can_see.is_empty() { "Is watching nobody." } else { "Can see {names(note.can_see)}." }
    if note.grounds.who.is_wary and note.grounds.scrap != :ticket { " Distrusts announcements." }
    if not note.companions.is_empty() { " Is travelling with {names(note.companions)}." }
    if note.lead is some(witness) and not is_talking { " Says to ask {witness.title}." }
    if note.has_no_witness() and not is_talking { " Says that nobody else here saw it." }
  </p>
}

view Replies(who: Who) {
  fn say(event: PointerEvent, end_conversation: fn()) {
    unless_double_click(event, () => {
      end_conversation()
      Window.focus("card")
    })
  }

  <div class="replies" role="group" aria-label="What you say">
    for i, fact in game.morning.facts() key i {
      if not game.morning.can_tell(who, fact) { continue }
      <button on.click={say(event, () => game.take_leave(fact))}>"“{fact_line(fact)}”"</button>
    }
    if game.morning.square.can_speak_up(who) {
      <button on.click={say(event, () => game.ask_to_speak_up())}>"“{request}”"</button>
    }
    <button on.click={say(event, () => game.take_leave(none))}>"“{farewell}”"</button>
  </div>
  if game.morning.can_back_out() {
    <button class="ghost never-mind" on.click={say(event, () => game.back_out())}>
      "Never mind"
    </button>
  }
}
