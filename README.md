# What Is Everyone Waiting For

The bus is late, its stop is outside the savings bank, and Little Dithering is drawing conclusions.
You are the junior clerk, with time for a few conversations before the doors open at noon. Find out
who knows something and who is only copying. The evening paper tells the outcome, with a diagram of
who joined because of whom.

It's a web page that draws on a 2D canvas, written in Stet. Stet's pages are experimental, and this
one has been tried only in Chromium.

    stet run --watch    # serves it at http://127.0.0.1:8080
    stet test           # needs Node 22.15 or later, and Chromium
    stet prove
    stet release        # writes the site to site/dist

## How to play

Watch the queue form, and notice who looks at whom. Then pick someone, in the picture or from the
names below it, and have a word. You hear their scrap of evidence, see what weighs with them, and may
pass on one thing that you've learned. The clock stops while you think. **Rules** has every weight,
and the head cashier's hints are free.

You get one star if the till can pay everyone who still wants their money at noon, and two if nobody
does. Monday teaches the game, and the week gets busier. **Any morning** deals a numbered town, whose
address (`?day=1234`) gives a friend the same one. The browser keeps the week's stars, but a reload
starts the morning over.

## The rules that it keeps

The brief leaves a few things open, and this is how they're read here.

- Each person **can see** up to four others, who stay the same all morning. They see whether each is
  in the queue or has given up on it.
- A person's **evidence** is their own scrap, and whatever the clerk has said to them.
- An **influence** is something that was on the scales, on the side that won. Someone whose own scrap
  would have brought them anyway is blamed on nobody.

### Proved

| Rule | Where |
|-|-|
| Every decision is made from that person's own scrap, words that were said to them, and what the people they can see had done by then. They queue just when that adds up to more than nothing. | `Square`, `is_sound` |
| Nobody decides twice running on the same grounds, so they reconsider only when something has changed. | `Square`, `is_sound` |
| The queue holds just those whose last move was to join it, each once. From one minute to the next nobody is overtaken, and a newcomer stands behind all who were waiting. | `Queue`, `Square.pass_minute` |
| Every arrow in the diagram's layout stands for a word or a move that was among the grounds of that decision, and weighed the way that it went. A move came first, and was by someone in sight who hadn't gone back on it. | `influences`, `Chart.new` |
| The reasons that are listed for someone's scales add up to the balance that they go by. | `reasons` |
| The clerk gets no more turns than the morning has, and can pass on only facts that came from someone who knew. | `Morning` |

### Only tested

- That people do reconsider when something changes, that the weights are those in the handbook, and
  that every move which had a cause gets an arrow.
- That a morning is a fair puzzle. Each is played out as it's dealt, and thrown away unless waiting
  loses, the announcement alone loses, following the hints wins, and two stars are possible with
  hindsight. That the hints use no secrets is tested on Monday.
- That each arrow is routed from its cause to its move, clear of bystanders, on generated mornings.
- All that's drawn and printed. Page tests play Monday, and read back the queue, the scales, the
  paper and some pixels of both canvases, against answers that were worked out by hand.

A morning is tested with the sound on, but nobody has checked how it sounds.

## The code

| In site/src | |
|-|-|
| rules/ | The town, the clerk, the dealer and the tracing of influence. There are no vars or views here. Start at square.stet. |
| words/ | What people say, and what the paper prints. |
| picture/ | The square and the diagram, on canvas. |
| views/ | The markup, each file with its styles. |
| game.stet | The morning that's being played, and its clock. |

The page uses Stet's look, icons, dialog, tabs and zoomable. It leaves out extra/tree_view, since a
person can have several causes and a tree gives each one parent, and extra/data_table, since the
scales and the list of moves are short sentences with nothing to sort. It leaves out tooltips because
the card beside the square says the same, and works by touch.
