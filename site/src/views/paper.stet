// The evening paper.
import ../game
import ../words/report { headline, story, subhead }
import ./inquiry { Inquiry }

pub view Paper() {
  live outcome = game.morning.outcome()

  <main id="paper" class="paper" tabindex="-1">
    <header>
      <p class="title">"The Dithering Evening Echo"</p>
      <p class="dateline"><span>"Late edition"</span><span>"One penny"</span></p>
    </header>
    <hgroup>
      <h2>{headline(@outcome)}</h2>
      <p>{subhead(@outcome)}</p>
    </hgroup>
    <div class="story">
      for i, paragraph in story(game.morning) key i { <p>{paragraph}</p> }
    </div>
    <Inquiry/>
    <footer>
      <button on.click={game.start_again()}>"Try this morning again"</button>
    </footer>
  </main>
}
