// The evening paper.
import ../game
import ../navigation
import ../rules/days { last_weekday }
import ../rules/hindsight { winning_calls }
import ../words/calendar { day_name, morning_name }
import ../words/dialogue { parting_words }
import ../words/lines { topic }
import ../words/phrases { clock_time }
import ../words/report { headline, story, subhead }
import ./inquiry { Inquiry }

pub view Paper() {
  live outcome = game.morning.outcome()

  <main id="paper" class="paper" tabindex="-1">
    <header>
      <p class="title">"The Dithering Evening Echo"</p>
      <p class="dateline">
        <span>{morning_name(navigation.address)}</span>
        <span>"Late edition"</span>
        <span>"One penny"</span>
      </p>
    </header>
    <hgroup>
      <h2>{headline(@outcome)}</h2>
      <p>{subhead(@outcome)}</p>
    </hgroup>
    <div class="story">
      for i, paragraph in story(game.morning) key i { <p>{paragraph}</p> }
    </div>
    <Inquiry/>
    if @outcome != :calm { <Lesson/> }
    <footer>
      if @outcome == :held {
        <p>"This morning can end with nobody but the passengers in the queue."</p>
      }
      <button class.primary={@outcome == :run} on.click={game.start_again()}>
        "Try this morning again"
      </button>
      <button class.primary={@outcome != :run} on.click={navigation.go_to_next_morning()}>
        if navigation.address is :day(day) and day < last_weekday {
          "On to {day_name(day + 1)}"
        } else {
          "Another morning"
        }
      </button>
    </footer>
  </main>
}

view Lesson() {
  live calls = winning_calls(game.setup)

  <details id="lesson">
    <summary>"What would have done it"</summary>
    <p>
      "From the start of the morning, have a word with each of these. Spend any other turns waiting."
    </p>
    <ol>
      for call in @calls key call.minute {
        known = game.setup.parts[call.who].scrap.fact()
        <li>
          "{clock_time(call.minute)} " <b>{call.who.title}</b>
          if known is some(fact) { ", who knows about {topic(fact)}: " } else { ": " }
          <i>"“{parting_words(call.deed)}”"</i>
        </li>
      }
    </ol>
  </details>
}
