// Whole mornings on the page. The tests of each part are beside that part.
import test_tabs { css, wait }
import ./helpers { approach, bowls, bus, name_button, open_page, queue, step_outside, talk, tally }

with test_tabs

test "the queue forms by itself, and then the clock waits for the clerk" {
  tab = open_page()
  wait(20s)
  expect tally(tab) == ["11.35", "5", "9", "3"]
  expect queue(tab) == [
    "Miss Wren", "Mr Lomax", "Posy", "Aunt Maud", "Mr Crumb", "Mrs Tubb", "Mrs Haddock",
    "Canon Plum", "Miss Lark", "Colonel Brace", "Old Tom",
  ]
  expect tab.texts(css("#elsewhere li")) == ["Alfie"]
}

test "Monday is won just as README.md shows" {
  set_time_limit(120s)
  tab = step_outside(address: "/?day=1")
  expect tally(tab) == ["11.35", "5", "9", "3"]
  approach(tab, "Alfie")
  expect tab.texts(css("blockquote"))
    == ["Wotcher! The manager's suitcase? It's his bowls. I carried it to the green for him."]
  tab.click("“Good morning, then.”")
  wait(3s)
  expect tally(tab)[0] == "11.40"

  approach(tab, "Posy")
  tab.click("“{bowls}”")
  expect tab.texts(css("blockquote")) == ["Is that all? Well! I was only stretching my legs."]
  wait(7s)
  expect tally(tab) == ["11.45", "3", "0", "3"]

  tab.click("Wait until noon")
  wait(4s)
  expect tab.is_visible("When the doors opened at noon, nobody wanted a penny.")
  tab.click("Read the evening paper")
  expect tab.texts(css(".paper h2")) == ["Bus Late"] and tab.texts(css("nav small"))[0] == "★★"
}

test "the aunt takes her followers with her, and the rest keep their order" {
  tab = step_outside()
  talk(tab, "Miss Wren")
  approach(tab, "Aunt Maud")
  tab.click("“{bus}”")
  expect tab.texts(css("blockquote")) == ["Is that all? Well! I was only stretching my legs."]
  wait(6s)
  expect queue(tab) == ["Miss Wren", "Mr Lomax", "Posy", "Mrs Tubb"]
  expect tally(tab) == ["11.45", "3", "2", "3"]
  expect tab.texts(css(".against li")) == ["Own hunch −1", "Told of the bus −2"]
}

test "a morning can be played from the keyboard" {
  tab = step_outside()
  tab.press_in(name_button("Alfie"), "enter")
  for key in ["tab", "tab", "enter", "tab", "tab", "enter"] { tab.press(key) }
  expect tab.texts(css("blockquote")) == ["Good morning to you."] and tally(tab)[1] == "4"
}

test "clicking about at random breaks nothing" {
  set_time_limit(120s)
  tab = step_outside(address: "/?day={each(1, 5)}")
  tab.run_random_steps(60)
  expect tab.is_visible("What Is Everyone Waiting For")
}
