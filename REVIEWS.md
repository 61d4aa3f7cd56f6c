# Reviews

## 2027-01-09, of c0504a4

**No bug found.**

What was tried:

- About 50,000 mixed mornings as native code, on 600 days and 600 market days, looking for hints and
  replies that turn out false, moves without a cause, and odd sentences in the paper.
- 45 mornings on random addresses, played through the built page in Chromium, with backing out between
  turns. Each queue at noon and each story matched the same morning in native code, played without it.
- Double clicks on "Have another word" and "Never mind", by mouse and by emulated touch, in windows from
  320 to 1280 pixels wide and scrolled to different places. Also triple clicks, and Escape.
- Bad and odd addresses, Back, two tabs that both earn stars, damaged saved stars, and noon striking
  with the handbook open. The addresses that take the most deals open in under a second.
- Pictures of the square, the handbook in dark mode, and the tallest diagram that turned up.

No real phone or other browser was tried, and nobody listened to the sound.

### For the owner to decide

README.md admits each of these, or the limit behind it.

1. **A first word has no "Never mind".** On Tuesday, have a word with Old Tom. The only button is "Good
   morning, then.", Escape does nothing, and the turn is lost. That's the complaint that TICKET.md
   opens with. See the question at the top of README.md.
2. **A slow or wandering second tap can spend a turn.** On Monday, in a touch window of 375 by 667, have
   a word with Alfie, Miss Wren and Old Tom. Then tap Alfie's "Have another word" twice, either 0.6
   seconds apart, or 0.3 seconds and 30 pixels apart. The second tap asks him to speak up. At 320 by
   568, a slow second tap on his "Never mind" makes the announcement. The browser counts neither as a
   double tap. With a mouse, a double click of 0.6 seconds spent nothing, but took the focus off the card.
3. **One press throws away a morning, without asking.** On Tuesday, spend a turn, press "Market day", and
   go Back. It's 11.00 again, with five turns. On a phone that button is next to "Rules".
4. **Noon can cut off a winning wave.** On `?day=23`, wait three turns, have a word with Mr Grimes, wait,
   and tell Aunt Maud and then Canon Plum of the bus. It's a run, with four wanting their money, though
   a few more minutes would leave three, whom the till can pay. The handbook warns of it, and it turned
   a star into a run in 14 of 34,750 mixed mornings.
