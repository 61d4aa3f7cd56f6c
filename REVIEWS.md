# Reviews

## 2027-01-09, of 4c88941

**Two small bugs, both in the layout.** Neither changes how a morning ends.

1. **With large text, the till's figure can't be seen.** Give Chromium a default font size of 24 pixels,
   which its settings call "Very large". Open `?day=2`, and spend a turn. The tally should end with "The
   till can pay 2", since that's the number to beat, and nothing else gives it between the first turn and
   noon. At 1280 by 720 it ends with "Th", the 2 is cut off, and no scroll bar leads to it. The 2 is also
   lost in windows 1920, 390 and 360 pixels wide. At 20 pixels, which is "Large", the label is cut short,
   and the 2 is lost only at 360 wide.
2. **The zoom buttons cover a name in Tuesday's diagram, and take its clicks.** At 1280 by 800, open
   `?day=2`, wait until noon and read the paper. Click "Dr Okafor", at the bottom right of "Who joined
   because of whom". That should show the doctor's scales, since README.md says that a click on a name
   or caption picks that person. The name reads "Okafor", and the time below it is half hidden. A click
   on the left of the name zooms in, and one on the rest does nothing. The face can still be picked. The
   name is covered at 1024 and 1920 wide too, but not at 800. So is a name on 4 of the days from 6 to 105.

What was tried, in Chromium unless it says otherwise:

- All 9,999 days and 999 market days, waited out in the built page. Every story, list of who joined and
  "What would have done it" matched native code word for word. Nothing panicked, and memory stayed level.
- Double clicks and taps that the last review left out: on names, replies, Skip ahead, a wait, the
  announcement, the hint, the handbook and the paper's buttons, in four windows. None did two things.
- A morning by keyboard alone, a held Enter, a frozen tab, and a phone on its side.
- Storage that's blocked, and storage that's full. The page says that it couldn't save, and plays on.
- The notes that the sound asks for. They rise with the queue, and there are none while it's off.
- Picking in the diagram after zooming, dragging and resizing. Also large text and high contrast.
- About 39,000 mixed mornings as native code, replaying any in which a speaker "moved nobody" without
  that speaker.

No real phone or other browser was tried, and nobody listened to the sound.

### For the owner to decide

The four from the last review still stand.

1. **The paper can say that a speaker "moved nobody" when they saved the bank.** On `?day=379`, have a
   word with Posy, tell Aunt Maud and Dr Okafor of the bus, ask Canon Plum to speak up, announce, and
   tell PC Dobbs and Miss Thrale of the bus. The bank stands firm, and "Canon Plum spoke up for the bank,
   but it moved nobody." Say only good morning to the Canon, and two more join and it's a run. Keeping
   people out isn't a move, so the words are true, but they teach that the turn was wasted. It happened
   18 times in those 39,000 mornings.
2. **On a phone, picking from the list of moves can show nothing.** At 375 by 667 on `?market=7`, scroll
   to the paper's last move and tap it. The line turns gold, but its scales are above the window.
3. **In dark high contrast, the diagram's captions all but vanish.** The times and "saw the telegram" are
   dark brown on black. The names can be read, and the list below says the same.

## 2027-01-09, of c0504a4

**No bug found.**

What was tried:

- About 50,000 mixed mornings as native code, on 600 days and 600 market days, looking for hints and
  replies that turn out false, moves without a cause, and odd sentences in the paper.
- 45 mornings on random addresses, played through the built page in Chromium, with backing out between
  turns. Each queue at noon and each story matched the same morning in native code, played without it.
- Double clicks on "Have another word" and "Never mind", by mouse and by emulated touch, in windows from
  320 to 1280 pixels wide and scrolled to different places. Also triple clicks, and Escape.
- Bad and odd addresses, Back, two tabs that both earn stars, damaged saved stars, and noon striking
  with the handbook open. The addresses that take the most deals open in under a second.
- Pictures of the square, the handbook in dark mode, and the tallest diagram that turned up.

No real phone or other browser was tried, and nobody listened to the sound.

### For the owner to decide

README.md admits each of these, or the limit behind it.

1. **A first word has no "Never mind".** On Tuesday, have a word with Old Tom. The only button is "Good
   morning, then.", Escape does nothing, and the turn is lost. That's the complaint that TICKET.md
   opens with. See the question at the top of README.md.
2. **A slow or wandering second tap can spend a turn.** On Monday, in a touch window of 375 by 667, have
   a word with Alfie, Miss Wren and Old Tom. Then tap Alfie's "Have another word" twice, either 0.6
   seconds apart, or 0.3 seconds and 30 pixels apart. The second tap asks him to speak up. At 320 by
   568, a slow second tap on his "Never mind" makes the announcement. The browser counts neither as a
   double tap. With a mouse, a double click of 0.6 seconds spent nothing, but took the focus off the card.
3. **One press throws away a morning, without asking.** On Tuesday, spend a turn, press "Market day", and
   go Back. It's 11.00 again, with five turns. On a phone that button is next to "Rules".
4. **Noon can cut off a winning wave.** On `?day=23`, wait three turns, have a word with Mr Grimes, wait,
   and tell Aunt Maud and then Canon Plum of the bus. It's a run, with four wanting their money, though
   a few more minutes would leave three, whom the till can pay. The handbook warns of it, and it turned
   a star into a run in 14 of 34,750 mixed mornings.
