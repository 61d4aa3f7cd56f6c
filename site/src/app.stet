import ./views/desk { Desk }
import ./views/roster { Roster }
import ./views/stage { Stage }
import ./views/tally { Tally }

view Page() {
  <div class="page light">
    <header class="masthead"><h1>"What Is Everyone Waiting For"</h1></header>
    <main class="morning">
      <div class="stage"><Stage/></div>
      <Tally/>
      <Desk/>
      <Roster/>
    </main>
  </div>
}
