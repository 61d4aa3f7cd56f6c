import test_tabs { css, wait }
import ../helpers { announce, bowls, bus, hint, open_page, queue, step_outside, talk, tally }

with test_tabs

test "Friday is headed as pay day, and only a market day as a market day" {
  (query, heading) = each(
    ("day=5", "Pay day, and three rumours"),
    ("market=1", "Market day, and a fright that nobody can explain"),
  )
  expect open_page(address: "/?{query}").texts(css("#desk h2")) == [heading]
}

test "the announcement takes a turn, is made once, and moves only the trusting" {
  tab = step_outside()
  tab.click(announce)
  wait(6s)

  // Mr Crumb doubts a little more, but the aunt is still enough for him.
  expect tab.texts(css(".news"))
    == ["Canon Plum, Miss Lark, Colonel Brace and Old Tom left the queue."]
  expect tally(tab) == ["11.40", "4", "5", "3"]
  expect tab.is_disabled(announce)
}

test "waiting spends a turn, and changes nobody's mind" {
  tab = step_outside()
  tab.click("Wait 5 minutes")
  wait(2s)
  expect tally(tab) == ["11.40", "4", "9", "3"] and tab.is_visible("Nobody has moved.")
  tab.click("Wait until noon")
  wait(4s)
  expect tally(tab) == ["Noon", "0", "9", "3"]
}

test "the notebook lists what has been learned, and a fact told to the wrong person spreads" {
  tab = step_outside()
  talk(tab, "Alfie")
  talk(tab, "Mr Lomax")
  tab.click("Put the card away")
  expect tab.texts(css("#facts li")) == [bowls, bus]
  talk(tab, "Mrs Tubb", words: bowls)
  expect tab.texts(css(".for li")) == ["Told of the suitcase +1", "Posy queuing +1"]
}

test "on Monday the head cashier's hints come unasked" {
  tab = step_outside()
  expect tab.has_text(css(".counsel"), "Ask Miss Wren what it's for.")
  talk(tab, "Miss Wren")
  expect tab.has_text(css(".counsel"), "People look up to Aunt Maud.")
}

test "on other days a hint is free, and lasts for one turn" {
  tab = step_outside(address: "/?day=2")
  tab.click("Ask the head cashier for a hint")
  expect tab.has_text(css(".counsel"), "Ask {queue(tab)[0]} what it's for.")
    and tally(tab)[1] == "5"
  talk(tab, queue(tab)[0])
  expect tab.count(css(".counsel")) == 0 and tab.is_visible("Ask the head cashier for a hint")
}

test "the hints point out someone who is wavering, and a lead that hasn't been followed" {
  (second, expected) = each(
    ("Mr Crumb", "Mr Crumb is wavering. A word about the bus would do it."),
    ("Posy", "You were told to ask Alfie. So ask."),
  )
  tab = step_outside()
  talk(tab, "Miss Wren")
  talk(tab, second)
  expect hint(tab) == [expected]
}

test "a lead comes before someone who is wavering" {
  tab = step_outside()
  for name in ["Miss Wren", "Mr Crumb", "Posy"] { talk(tab, name) }
  expect hint(tab) == ["You were told to ask Alfie. So ask."]
}
