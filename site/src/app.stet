import ./game
import ./views/desk { Desk }
import ./views/masthead { Masthead }
import ./views/paper { Paper }
import ./views/roster { Roster }
import ./views/stage { Stage }
import ./views/tally { Tally }

view Page() {
  <div class="page light">
    <Masthead/>
    if game.is_reading_paper {
      <Paper/>
    } else {
      <main class="morning" key={game.attempts}>
        <Stage/>
        <Tally/>
        <Desk/>
        <Roster/>
      </main>
    }
  </div>
}
