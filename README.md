# What Is Everyone Waiting For

This is a game about telling those who know something from those who are only copying. The bus is
late, its stop is outside the savings bank, and the town has mistaken the queue for a run. You are the
junior clerk, with time for a few conversations before the doors open at noon. The evening paper tells
the outcome, with a diagram of who joined because of whom.

It's a web page that draws on a 2D canvas, and it's written in Stet.

## Playing a morning

Watch the queue form. Then pick someone, in the picture or from the names below it, and have a word.
You hear their scrap of evidence and see their scales, which show what weighs with them. You may pass
on one thing that you've learned, or ask them to speak up for the bank. A turn can also be spent on
waiting, or on the one announcement. The clock stops while you think. **Rules** opens a handbook with
every weight, and the head cashier's hints are free.

You get one star if the till can pay everyone who wants their money at noon, and two if nobody does.
The browser keeps each weekday's best stars. Monday teaches the game, and the week gets busier.
**Any morning** and **Market day** deal numbered towns, whose addresses, such as `?day=1234` and
`?market=7`, give a friend the same one.

### Start it, and win Monday

You need Stet, and Node 22.15 or later. Run this in the project's folder:

    stet run --watch

1. Open <http://127.0.0.1:8080/?day=1>, and press **Skip ahead**. At 11.35, 9 people want their money,
   and the till can pay 3.
2. Pick **Alfie**, and press **Have a word**. He says "Wotcher! The manager's suitcase? It's his bowls.
   I carried it to the green for him." Answer **“Good morning, then.”**, and let the clock run to 11.40.
3. Pick **Posy**, press **Have a word**, and tell her **“The suitcase held the manager's bowls.”** She
   says "Is that all? Well! I was only stretching my legs." By 11.45 nobody wants their money.
4. Press **Wait until noon**. The desk then says "When the doors opened at noon, nobody wanted a penny."
5. Press **Read the evening paper**. Its headline is "Bus Late", and Monday has two stars.

## The rules that must always hold

1. **People go by their own evidence.** They weigh their own scrap, all that they have heard, and what
   those they can see have done. They queue just when that adds up to more than nothing.
2. **They think again only when some of that has changed.** If a change lasts, they think again by the
   end of the next minute.
3. **The queue keeps its order.** It holds just those who have joined and not since left, each once,
   in the order in which they last joined.
4. **The diagram shows only real influences.** It has an arrow for each word, move or speaking up that
   weighed on the winning side of a decision to join or leave, and for nothing else. An arrow from a
   person is for something that they had already done, in sight, and hadn't gone back on. Someone whose
   own scrap would have brought them anyway gets no arrows.
5. **Nothing is rewritten.** Within a morning, no decision, spent turn or speaking up is changed or
   struck out. Nor does anyone's scrap change, or whom they can see.
6. **Finding out takes turns.** The clerk gets no more than the morning has, and the clock waits for
   each. Meeting someone takes one, and a fact can be passed on only after meeting someone who knew it.
7. **The hints use no secrets.** A hint depends only on the clerk's notes, the queue, who is in the
   square, how many want their money, the turns left, and whether it's a market day.
8. **Every morning is a fair puzzle.** Waiting loses, and so does the announcement alone, on any turn.
   Two stars are possible with hindsight. Following the hints wins, if the clerk says the most calming
   thing in each conversation, or asks for a speaker when that's the hint.
9. **An address keeps its town.** A change to the dealer, the weights or the hints can break that.

## The other rules

### How people decide

- Each person can see up to four others, and sees whether each is queuing, has given up or is speaking
  up. A latecomer also counts those who gave up earlier.
- A fact is heard by just those who are told it, and the announcement by just those who have arrived.
  Nothing that's heard counts twice.
- Anyone outside the queue will speak up if asked, unless they are doing so already. That changes
  nobody's evidence. Just those who can see a speaker count their respect against queuing, in place of
  any 1 for giving up. It lasts until the speaker joins the queue. If they leave again they have merely
  given up, and can be asked again.
- Whoever is queuing on the stroke of noon counts, even if a wave was about to reach them.

### How towns are dealt

- There are 9,999 days, on which every fright has one witness, and 999 market days.
- A market day has 20 people, 7 turns and a till for 3. It has at least two frights, and just one has no
  witness. When the clerk comes out everyone has arrived, at least ten want their money, and at least
  three outside the queue have only a hunch. To explain the witnessed frights and then wait is a run,
  and two stars take a speaker. Its hints lead to one, and no other day's do.
- A bad number opens Monday. An address with a `day` goes by that, even a bad one, whatever its
  `market` says.

### What the page and the paper say

- The news names someone only for their latest move, and the paper's peak is the highest count at the
  end of a minute.
- An arrow from a speaker starts at the speaking up, which has the time of asking.
- A speaker has kept someone out if that person stayed outside with the speaking up on their scales,
  would have joined had the speaker been silent, and never joined afterward. A silent speaker counts 1
  against if they had given up, and otherwise nothing. A latecomer's first decision counts too. The
  paper names such people once each, in the order in which they were first kept out, but only for a
  speaker who helped to move nobody. Staying out gets no arrow.
- Short of two stars, the paper lists what would have done it. Those turns depend on the town alone,
  and get two stars if the others are spent waiting. They have Aunt Maud speak up on a quarter to three
  quarters of market days.

### Backing out, and stray presses

- **Never mind** or Escape backs out of a word with someone already met, until the clerk has chosen what
  to say. A first word can't be backed out of. Backing out changes nothing about the morning or its
  paper. The card keeps the focus, and a hint stays showing.
- With the handbook open, Escape only closes that, even if it's held down.
- A double click that opens a conversation, or backs out of one, presses nothing else.
- When the clock stops by itself, no turn can be spent for half a second, so a late press on Skip ahead
  costs nothing.

### Layout and scrolling

- A morning starts at the top of the page, even after Back, Forward or a reload. A `#fragment` is
  dropped from its address.
- The page fits any window from 320 pixels wide, and at font sizes from 16 to 24 no text is cut off, the
  tally's included. The zoom buttons cover nothing of a diagram until it's zoomed.
- Picking a line in the list of moves keeps the focus on it, and scrolls just enough to show it and its
  scales. If both can't fit, the scales come first, from their heading. Up to 860 pixels wide, they open
  under the line, or under the diagram if the pick was there.

## What is proved

`stet prove` proves what's in this table for any town and any way of playing it, with three limits.

- **The proofs stop short of the page.** Its buttons, keys and timer, and all that it draws and prints,
  are only tested. That includes the stars and the headline.
- **They take the weights, and who can see whom, as given.**
- **They say nothing of a call that panics.** Indexes and sums that aren't proved safe are checked as
  the page runs.

| What is proved | Where | What else isn't |
|-|-|-|
| Rules 1 and 2 hold. | `Square`, `is_sound`, `Square.pass_minute`, `favour_queuing` | A wave can still be spreading at noon. |
| Rules 3 and 5 hold. | `Queue`, `Square`, `Morning` | |
| Rule 4 holds. | `influences`, `Chart.new` | Only the choice of arrows is proved. Their routes and the list of moves are tested. |
| Rule 6 holds. | `Morning` | That "Wait 5 minutes" spends just one turn is tested. |
| Rule 7 holds. There's a note on just those who have been met. Any witness or fellow passenger that it names really is one, and if it says that a fright had no witness, that's so. | `hints_use_no_secrets`, `note_on` | That the rest of a note is right and gives away no secret is tested on examples. That a hint is any good is tested too. |
| Just those who are told a fact hear it, just those who have arrived hear the announcement, and neither counts twice. | `Morning`, `Square` | |
| Someone speaks up just when a turn is spent on asking them. Who can be asked, and what it weighs with whom and for how long, are as "How people decide" says. | `Morning.ask_to_speak_up`, `Square.speak_up`, `Square.grounds_of`, `Sighting.weight`, `ongoing_speech` | |
| Two stars take a speaker if someone wary comes before noon, had a fright with no witness, and watches one person at most. | `two_stars_take_a_speaker` | That every market day has such a person is tested. |
| A speaker is credited only with people who can see them, and weighed the speaking up while it went on. Those kept out are just those whom the rule gives, each once, and none is in the queue. | `swayed_by`, `kept_out_by` | Their order, that everyone who was moved is named, and which sentence is printed are tested. |
| The reasons on a pair of scales add up to its balance. | `reasons` | That a card's scales hold what that person really heard and saw is tested. |
| Whoever the news says has joined is in the queue, and whoever it says has left isn't. | `movers` | That it leaves nobody out is tested on examples. |
| The clerk can back out just when a turn has already been spent on that person, and it leaves the very same morning. | `Morning.back_out`, `backing_out_leaves_no_trace` | |
| A morning is calm just when only passengers are queuing, and a run just when the others are more than the till can pay. | `Morning.outcome` | |

## What is only tested

`stet test --scripts` runs the tests, which need Chromium and take a few minutes.

Rules 8 and 9 aren't proved. The dealer plays out each town, and throws it away unless it's a fair
puzzle. It also checks a market day's onlookers, that explaining isn't enough, and that the hints lead
to a speaker. Nothing proves that it ever finds such a town, but the tests deal every day that there is.

- **On every day and market day,** the tests check rules 8 and 9, what the rules above say of its town,
  and what would have done it. They check that nobody watches themselves, or anyone twice. Their players
  are written apart from the dealer's. They run as native code, and only a few towns are compared in
  the browser.
- **On the first thousand days,** three ways of playing without a speaker have to keep their hints and
  decisions.
- **On generated mornings,** every move gets an arrow unless the person would have come anyway, and
  arrows aren't repeated and run clear of bystanders. A click on a figure, name or caption picks that
  person, though a word or a speaking up in the diagram can't be picked. Every hint can be taken and is
  true. Backing out changes nothing. The weights of those in sight, the paper's figures and what it says
  of each speaker match plain accounts. The last is also tried on 2,000 small towns.
- **On examples,** the tests check that the weights are the handbook's, and check the saved stars, the
  addresses, the presses, the layout, and the example above. They read back the page's words and some
  pixels of both canvases. No test reads the lettering on a canvas.

## Known limits

- Stet's pages are experimental. This one has been tried only in Chromium, and on no real phone. Nobody
  has listened to its sound.
- A reload, or going to another morning, ends this one without asking.
- A second tap that comes after half a second, or lands some way off, isn't a double click, so it can
  press the button that has come under it and spend a turn. A slow double click with a mouse can take
  the focus off the card.
- Picking in the diagram doesn't scroll, so on a phone its scales may open below the window.
- In dark high contrast, the captions under the diagram's names all but vanish. The list below says the
  same, and can be read.

## The code

| In site/src | What it holds |
|-|-|
| rules/ | The town, the clerk, the dealer and the tracing of influence. Start at square.stet. |
| words/ | What people say, and what the paper prints. |
| picture/ | The square and the diagram, on canvas. |
| views/ | The markup, each file with its styles. |
| game.stet | The morning that's being played. Its clock, navigation and guards against stray presses are beside it. |

Tests are filed by subject. They play mornings with rules/players.stet, and work the page with
helpers.tests. Spec functions, the tests' plain accounts and the players in fairness.tests look like
copies of the code that they check. Keep them apart, or one slip would change both.

`stet release` writes the site to site/dist.

The page uses Stet's look, icons, dialog, tabs and zoomable. It leaves out extra/tree_view, since a
person can have several causes, and extra/data_table, since its lists have nothing to sort. It leaves
out tooltips, since the card says the same and works by touch, and shortcuts, since Escape is the only
key.
