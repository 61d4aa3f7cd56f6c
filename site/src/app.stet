import ./game
import ./stray_presses { keep_focus }
import ./views/desk { Desk }
import ./views/masthead { Masthead }
import ./views/paper { Paper }
import ./views/roster { Roster }
import ./views/stage { Stage }
import ./views/tally { Tally }

view Page() {
  fn back_out(event: KeyEvent) {
    // An Escape that closed the handbook may still be held down.
    if event.repeat or not game.morning.can_back_out() { return }
    game.back_out()
    Window.focus("card")
  }

  <div class="page light" on.keydown.escape={back_out(event)} on.mousedown={keep_focus(event)}>
    <Masthead/>
    if game.is_reading_paper {
      <Paper/>
    } else {
      <main class="morning" key={game.attempts}>
        <Stage/>
        <Tally/>
        <Desk/>
        <Roster/>
      </main>
    }
  </div>
}
