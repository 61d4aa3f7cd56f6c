import ./game
import ./views/desk { Desk }
import ./views/paper { Paper }
import ./views/roster { Roster }
import ./views/stage { Stage }
import ./views/tally { Tally }

view Page() {
  <div class="page light">
    <header class="masthead"><h1>"What Is Everyone Waiting For"</h1></header>
    if game.is_reading_paper {
      <Paper/>
    } else {
      <main class="morning">
        <Stage/>
        <Tally/>
        <Desk/>
        <Roster/>
      </main>
    }
  </div>
}
