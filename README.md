# What Is Everyone Waiting For

The bus is late, its stop is outside the savings bank, and Little Dithering is drawing conclusions.
You are the junior clerk, with time for a few conversations before the doors open at noon. Find out
who knows something and who is only copying. The evening paper tells the outcome, with a diagram of
who joined because of whom.

It's a web page that draws on a 2D canvas, written in Stet. Stet's pages are experimental, and this
one has been tried only in Chromium.

    stet run --watch    # serves it at http://127.0.0.1:8080
    stet test           # needs Node 22.15 or later, and Chromium
    stet test --scripts # also runs test/, which tries the built site with large text
    stet prove
    stet release        # writes the site to site/dist

## How to play

Watch the queue form, and notice who looks at whom. Then pick someone, in the picture or from the
names below it, and have a word. You hear their scrap of evidence, see what weighs with them, and may
pass on one thing that you've learned, or else ask them to speak up for the bank. If you've
spoken before, **Never mind** or Escape backs out, and you keep the turn. The clock stops while you
think. **Rules** has every weight, and the head cashier's hints are free.

You get one star if the till can pay everyone who still wants their money at noon, and two if nobody
does. Monday teaches the game, and the week gets busier. **Any morning** deals a numbered town, whose
address (`?day=1234`) gives a friend the same one. **Market day** deals one of 999 others
(`?market=7`), where two stars take a respected neighbour. If you fall short of two, the paper says
what would have done it. The browser keeps the week's stars, but a reload, or going to another
morning, ends this one without asking.

## The rules that it keeps

The brief leaves a few things open, and this is how they're read here.

- Each person **can see** up to four others, who stay the same all morning. They see whether each is
  in the queue, has given up on it or is speaking up. A latecomer counts whoever has given up, even
  before they arrived.
- Anyone who is outside the queue, and isn't already doing so, will **speak up** if asked. Their own
  scales don't change. Whoever can see them counts their respect against queuing, once, in place of
  any 1 for giving up. It lasts until the speaker joins the queue. If they leave again they have
  merely given up, and can be asked again.
- **Meeting someone takes a turn**, so a first word can't be backed out of, and has no greeting before
  it. A later word can, until the clerk has chosen what to say. **Backing out** spends no turn and puts
  nothing on anyone's scales, and the morning ends as it would have otherwise, with the same paper. The
  card stays open with the focus, and a hint that was showing still is. With the handbook open, Escape
  only closes that, even if it's held down.
- A **double click** that opens a conversation, or backs out of one, presses nothing else. Stet drops
  the second press if it comes within half a second.
- The doors open on the stroke of **noon**. Whoever is still standing there counts, even if a wave was
  about to reach them.
- A person's **evidence** is their own scrap, and whatever the clerk has said to them.
- An **influence** is something that was on the scales, on the side that won. Someone whose own scrap
  would have brought them anyway is blamed on nobody. An arrow from a speaker starts at the speaking
  up, which has the time of asking, and not at their leaving.
- A speaker has **kept someone out** if that person stayed outside the queue with the speaking up on
  their scales, those scales would have come to more than nothing with the speaker silent, and they
  never joined afterward. A silent speaker counts 1 against if they had given up, and otherwise nothing.
  A latecomer's first decision counts like any other. The paper names such people once each, in the order
  in which they were first kept out, but only for a speaker who helped to move nobody. Staying out isn't
  a move, and gets no arrow.
- The **news** names someone only for their latest move, and the paper's **peak** is the highest count
  at the end of a minute.
- When the clock stops by itself, no turn can be spent for half a second, so that a **late press** on
  Skip ahead costs nothing.
- A morning is a **fair puzzle** if waiting loses, the announcement alone loses on whichever turn it's
  made, following the hints wins, and two stars are possible with hindsight. Whoever follows the hints
  also says the most calming thing that they can in each conversation, unless the hint is to ask
  for someone to speak up. The head cashier gives that hint only on a market day.
- A **market day** is a fair puzzle with 20 people, 7 turns and a till for 3. It has at least two
  frights, and just one has no witness. When the clerk comes out everyone has arrived, at least ten
  want their money, and at least three outside the queue have only a hunch. To explain the frights
  that have witnesses, and then wait, is a run. Nothing gets two stars unless somebody speaks up.
- **What would have done it** is a list of turns that get two stars, if any others are spent waiting.
  It depends on the town alone. On a quarter to three quarters of market days, it has Aunt Maud
  speak up.
- A morning **starts at the top** of the page, even after Back, Forward or a reload. A `#fragment` is
  dropped from its address.
- The **tally** shows its four labels and figures whole, at font sizes from 16 to 24 pixels, in any
  window from 320 wide.
- The **zoom buttons** have a strip of their own, and cover nothing of a diagram until it's zoomed.
- **Picking a line** in the list of moves scrolls just enough to show it and its scales, and it keeps the
  focus. If they can't both fit, the scales come first, from their heading. In a window up to 860 pixels
  wide, they open under the line. Picking in the diagram opens them under that, and doesn't scroll.
- An **address** keeps its town. A change to the dealer, the weights or the hints can break that, so
  make one only on purpose. Days 1436, 2786, 4038, 4121, 7596, 7826, 8065 and 8620 have been dealt
  again once, because a late announcement won them. A bad number gives Monday. An address that has a
  `day` goes by it, even a bad one, whatever its `market` says.

### Proved

These hold for any town and any way of playing it. All of the proofs share three limits:

- **They stop short of the page.** Its buttons, keys and timer, and all that it draws and prints, are
  only tested. So the names and numbers behind the news, the scales and the diagram are proved as far
  as the table says, but not how they are shown, or the stars and headline that a morning earns.
- **They take the weights, and who can see whom, as given.** It's only tested that the weights are
  those in the handbook, and that nobody watches themselves, or watches anyone twice.
- **They say nothing of a call that panics.** Indexes and sums that aren't proved safe are checked as
  the page runs.

| Rule | Where | What else isn't proved |
|-|-|-|
| People decide from their own scrap, all that they have heard, and what those they can see have done. They choose to queue just when that adds up to more than nothing. | `Square`, `is_sound`, `Square.pass_minute`, `favour_queuing` | |
| People think again only when their evidence, or what they see, has changed. If a change lasts, they think again by the end of the next minute. | `is_sound`, `Square.pass_minute` | A wave can still be spreading at noon. |
| A fact is heard by just those whom the clerk spent a turn on telling. The announcement is heard by just those who had arrived when it was made. Nothing that's heard counts twice. | `Morning`, `Square` | |
| Someone speaks up just when the clerk spends a turn on asking them. They can be asked just when they are outside the queue and aren't speaking up already. | `Morning`, `Morning.ask_to_speak_up` | |
| Those who can see a speaker, and nobody else, count the speaker's respect against queuing, in place of the 1 for giving up. That lasts until the speaker joins the queue. Asking changes nobody's evidence. | `Sighting.weight`, `sightings`, `ongoing_speech`, `Square.grounds_of`, `Square.speak_up` | |
| Somebody has to speak up for two stars, if the town has a wary person who comes before noon, had a fright with no witness, and watches one person at most. | `two_stars_take_a_speaker` | That every market day has such a person is tested, on all 999. |
| Within a morning, no decision, spent turn or speaking up is ever changed or struck out. Nor does anyone's scrap change, or whom they can see. | `Square`, `Morning` | |
| The queue holds just those who have joined and not since left, each once, in the order in which they last joined. Nobody is overtaken. | `Queue`, `Square`, `Square.pass_minute` | |
| The diagram has an arrow for each word, move or speaking up that weighed on the winning side of a decision to join or leave, and for nothing else. An arrow from a person is for something that they had already done, in sight, and hadn't gone back on. Someone who would have come anyway gets no arrows. | `influences`, `Chart.new` | Only the choice of arrows is proved. Their routes, and the list of moves below them, are tested. |
| A speaker is credited only with people who can see them, and had the speaking up on their scales while it was going on. Those found to be kept out are just those whom the rule above gives, each once, and none of them is in the queue. | `swayed_by`, `kept_out_by` | The order of the names, that everyone who was moved is named, and which sentence the paper prints are tested. |
| The reasons on a pair of scales add up to the balance that's shown under them. | `reasons` | That a card's scales hold what that person has really heard and seen is tested. |
| Whoever the news says has joined is in the queue, and whoever it says has left isn't. | `movers` | That it leaves nobody out is tested on examples. |
| The clerk gets no more turns than the morning has, and the clock waits for each. Meeting someone takes a turn. A fact can be passed on only after meeting someone who knew it. | `Morning` | That "Wait 5 minutes" spends just one turn is tested. |
| Having another word and backing out changes nothing: the turns, time, queue, scales and record are as they were. The clerk can back out just when a turn has already been spent on that person. | `Morning.back_out`, `backing_out_leaves_no_trace` | |
| The morning is calm just when only passengers are queuing. It's a run just when the others in the queue are more than the till can pay. | `Morning.outcome` | |
| The hints use no secrets. A hint depends only on the clerk's notes, the queue, who is in the square, how many want their money, the turns left, and whether it's a market day. There's a note on just those who have been met. Any witness or fellow passenger that it names really is one, and if it says that a fright had no witness, that's so. | `hints_use_no_secrets`, `note_on` | It isn't proved that the rest of a note, on what that person has heard and seen, is right and gives away no secret. That's tested on examples. That a hint is any good is tested too. |

### Checked as a morning is dealt

The dealer plays out each town, and throws it away unless it's a fair puzzle. It keeps a market
day only if it has its onlookers, explaining isn't enough, and the hints lead to a speaker. Nothing
proves that it ever finds one, but the tests below deal every day that there is.

### Only tested

On all 9,999 days and 999 market days, which takes about a minute:

- That the morning is a fair puzzle, by players that are written apart from the dealer's.
- That playing what would have done it gets two stars.
- That nobody sees more than four people, or anyone twice, and that each fright has one witness, but
  for one on a market day.
- That a market day has all that the rules above give it, and that Aunt Maud has her share.
- That the address gives the town that it has always given. That's run as native code, and one day and
  three market days are also opened in the browser.

On the first thousand days, that three ways of playing without a speaker give the same hints and
decisions as they did before there were speakers.

On generated mornings, with every kind of turn:

- That every move gets at least one arrow, unless the person would have come anyway, and that no arrow
  is repeated.
- That everyone in sight weighs as the handbook says, going by the clerk's deeds and the clock.
- That each arrow is routed from its cause to its move, clear of bystanders.
- That a click on someone's figure, name or caption picks them, in the square and in the diagram.
  A word or a speaking up in the diagram has no scales, and isn't picked.
- That backing out with everyone who has been met, on every turn, leaves the morning to end as it would
  have.
- That the paper says of each speaker what a plain account of the morning does. That's also tried on
  2,000 small towns, where people are often kept out.
- That a hint can be taken and says what's so, and that the paper's figures match a plain count.

On examples:

- That the weights are those in the handbook, and that each weekday keeps its best stars.
- That the page fits a window 320 pixels wide, and that a late press spends nothing.
- That a morning starts at the top of the page after the paper's buttons, Back, Forward or a reload.
- That no text is cut off, on five screens, at five font sizes from 16 to 24 pixels and ten widths.
  Also that no button lies over a diagram.
- What shows of a picked line and its scales, in seven windows.
- Which morning an address opens, who is shown as speaking up, and that the paper's turns can be
  played from its printed words.
- When Never mind is offered, what Escape does, where the focus goes, and that a double click does one
  thing.
- All that's drawn and printed. Page tests play Monday, and read back the queue, the scales, the paper
  and some pixels of both canvases, against answers that were worked out by hand. On Friday they look
  for every line, arrowhead and face of both diagrams. No test reads the lettering on a canvas.

A morning is tested with the sound on, but nobody has checked how it sounds.

## The code

| In site/src | |
|-|-|
| rules/ | The town, the clerk, the dealer, hindsight and the tracing of influence. There are no vars or views here. Start at square.stet. |
| words/ | What people say, and what the paper prints. |
| picture/ | The square and the diagram, on canvas. |
| views/ | The markup, each file with its styles. |
| game.stet | The morning that's being played, and its clock. |

The page uses Stet's look, icons, dialog, tabs and zoomable. It leaves out extra/tree_view, since a
person can have several causes and a tree gives each one parent, and extra/data_table, since the
scales, the list of moves and the paper's turns are short sentences with nothing to sort. It leaves out
tooltips because the card beside the square says the same, and works by touch. It leaves out shortcuts,
since Escape is the only key, and there's no list of commands to show.
