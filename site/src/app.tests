import test_tabs { becomes_true, css, wait }
import ./helpers {
  announce, approach, bowls, bus, click_square, name_button, open_page, queue, step_outside, talk,
  tally,
}

with test_tabs

test "the queue forms by itself, and then the clock waits for the clerk" {
  tab = open_page()
  wait(20s)
  expect tally(tab) == ["11.35", "5", "9", "3"]
  expect queue(tab) == [
    "Miss Wren", "Mr Lomax", "Posy", "Aunt Maud", "Mr Crumb", "Mrs Tubb", "Mrs Haddock",
    "Canon Plum", "Miss Lark", "Colonel Brace", "Old Tom",
  ]
  expect tab.texts(css("#elsewhere li")) == ["Alfie"]
}

test "a click on someone in the picture shows their card, which gives nothing away" {
  tab = step_outside()
  click_square(tab, 287.0, 280.0)
  expect tab.texts(css("#card hgroup > *"))
    == ["Aunt Maud", "everybody's aunt · counts for 4", "Not asked yet"]
  expect tab.count(css(".scales")) == 0 and tally(tab)[1] == "5"
  click_square(tab, 330.0, 560.0)
  expect tab.count(css("#card")) == 0
}

test "the names give away nothing about anyone who hasn't been asked" {
  tab = step_outside()
  names = ["Miss Wren", "Posy", "Alfie", "Aunt Maud"]
  for asked, role in ["Wants the bus", "Had a fright", "Knows better", "Only copies"] {
    for name in names[asked..] {
      expect tab.attribute(name_button(name), "aria-description") == "Not asked yet"
    }

    talk(tab, names[asked])
    expect tab.attribute(name_button(names[asked]), "aria-description") == role
  }
}

test "a conversation shows what weighs with someone" {
  tab = step_outside()
  approach(tab, "Colonel Brace")
  expect tab.texts(css(".role")) == ["Only copies"]
  expect tab.texts(css(".for li")) == ["Canon Plum queuing +3", "Mr Crumb queuing +1"]
  expect tab.texts(css(".against li")) == ["Own hunch −2"]
  expect tab.texts(css(".balance")) == ["On balance +2, enough to queue"]
  expect tab.texts(css(".sight")) == ["Can see Canon Plum and Mr Crumb. Distrusts announcements."]
  expect tab.texts(css(".replies button")) == ["“Good morning, then.”"]
}

test "the aunt takes her followers with her, and the rest keep their order" {
  tab = step_outside()
  talk(tab, "Miss Wren")
  approach(tab, "Aunt Maud")
  tab.click("“{bus}”")
  expect tab.texts(css("blockquote")) == ["Is that all? Well! I was only stretching my legs."]
  wait(6s)
  expect queue(tab) == ["Miss Wren", "Mr Lomax", "Posy", "Mrs Tubb"]
  expect tally(tab) == ["11.45", "3", "2", "3"]
  expect tab.texts(css(".against li")) == ["Own hunch −1", "Told of the bus −2"]
}

test "a conversation can't be walked out of, or begun while the clock runs" {
  tab = step_outside()
  approach(tab, "Posy")
  click_square(tab, 287.0, 280.0)
  expect tab.texts(css("#card h2")) == ["Posy"] and tab.is_disabled(name_button("Aunt Maud"))

  tab.click("“Good morning, then.”")
  tab.click(name_button("Aunt Maud"))
  expect tab.is_disabled("Have a word") and tab.count(css("blockquote")) == 0
  wait(2s)
  expect tab.is_enabled("Have a word") and tally(tab)[..2] == ["11.40", "4"]
}

test "the announcement takes a turn, is made once, and moves only the trusting" {
  tab = step_outside()
  tab.click(announce)
  wait(6s)

  // Mr Crumb doubts a little more, but the aunt is still enough for him.
  expect tab.texts(css(".news"))
    == ["Canon Plum, Miss Lark, Colonel Brace and Old Tom left the queue."]
  expect tally(tab) == ["11.40", "4", "5", "3"]
  expect tab.is_disabled(announce)
}

test "waiting spends a turn, and changes nobody's mind" {
  tab = step_outside()
  tab.click("Wait 5 minutes")
  wait(2s)
  expect tally(tab) == ["11.40", "4", "9", "3"] and tab.is_visible("Nobody has moved.")
  tab.click("Wait until noon")
  wait(4s)
  expect tally(tab) == ["Noon", "0", "9", "3"]
}

test "the notebook lists what has been learned, and a fact told to the wrong person spreads" {
  tab = step_outside()
  talk(tab, "Alfie")
  talk(tab, "Mr Lomax")
  tab.click("Put the card away")
  expect tab.texts(css("#facts li")) == [bowls, bus]
  talk(tab, "Mrs Tubb", words: bowls)
  expect tab.texts(css(".for li")) == ["Told of the suitcase +1", "Posy queuing +1"]
}

test "on Monday the head cashier's hints come unasked" {
  tab = step_outside()
  expect tab.has_text(css(".counsel"), "Ask Miss Wren what it's for.")
  talk(tab, "Miss Wren")
  expect tab.has_text(css(".counsel"), "People look up to Aunt Maud.")
}

test "on other days a hint is free, and lasts for one turn" {
  tab = step_outside(address: "/?day=2")
  tab.click("Ask the head cashier for a hint")
  expect tab.has_text(css(".counsel"), "Ask {queue(tab)[0]} what it's for.")
    and tally(tab)[1] == "5"
  talk(tab, queue(tab)[0])
  expect tab.count(css(".counsel")) == 0 and tab.is_visible("Ask the head cashier for a hint")
}

test "a double click spends no more than a single one" {
  tab = open_page()
  tab.double_click("Skip ahead")
  expect tally(tab)[..2] == ["11.35", "5"]
  talk(tab, "Alfie")
  talk(tab, "Miss Wren")
  talk(tab, "Posy")
  tab.click(name_button("Aunt Maud"))
  tab.double_click("Have a word")
  expect tab.count(css(".replies button")) == 3
  tab.double_click("“Good morning, then.”")
  tab.click("Skip ahead")
  tab.click(name_button("Posy"))
  tab.double_click("Have another word")
  expect tab.count(css(".replies button")) == 3 and tally(tab)[1] == "1"
}

test "a morning can be played from the keyboard" {
  tab = step_outside()
  tab.press_in(name_button("Alfie"), "enter")
  for key in ["tab", "tab", "enter", "tab", "tab", "enter"] { tab.press(key) }
  expect tab.texts(css("blockquote")) == ["Good morning to you."] and tally(tab)[1] == "4"
}

test "clicking about at random breaks nothing" {
  set_time_limit(120s)
  tab = step_outside(address: "/?day={each(1, 5)}")
  tab.run_random_steps(60)
  expect tab.is_visible("What Is Everyone Waiting For")
}

test "a passenger points out the other passenger, and someone who had a fright names the witness" {
  tab = step_outside()
  talk(tab, "Miss Wren")
  expect tab.texts(css(".sight")) == ["Is watching nobody. Is travelling with Mr Lomax."]
  talk(tab, "Posy")
  expect tab.texts(css(".sight")) == ["Is watching nobody. Says to ask Alfie."]
}

test "the count turns red only once it's more than the till can pay" {
  tab = open_page()
  expect becomes_true(20s, () => tally(tab)[2] == "3")
  expect tab.count(css(".too-many")) == 0
  expect becomes_true(20s, () => tally(tab)[2] == "4")
  expect tab.count(css(".too-many")) == 1
}
