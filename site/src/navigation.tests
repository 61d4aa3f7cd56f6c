// Which morning an address opens, and going from one morning to another.
import test_tabs { css, wait }
import ./helpers { approach, current_morning, open_page, queue, read_paper, step_outside, tally }

with test_tabs

// Only a page test runs the dealer as JavaScript. This is the town that it deals as native code.
test "an old address opens the town that it has always opened" {
  tab = step_outside(address: "/?day=1234")
  expect tally(tab) == ["11.25", "7", "15", "3"]
  expect queue(tab) == [
    "Mr Gudgeon", "Miss Lark", "Dr Okafor", "Canon Plum", "Mr Grimes", "Mr Lomax", "Nurse Quill",
    "Mrs Mistry", "Mr Figaro", "Old Tom", "Aunt Maud", "Mrs Tubb", "Mr Crumb", "Mrs Haddock",
    "Colonel Brace", "Miss Thrale", "PC Dobbs",
  ]
  expect tab.texts(css("#elsewhere li")) == ["Alfie", "Miss Wren", "Posy"]
}

test "the last day goes by its number, and its paper offers another morning" {
  tab = open_page(address: "/?day=9999")
  expect current_morning(tab) == ["No. 9999"]
  expect tab.texts(css("#desk h2")) == ["The bus is late, as ever"]
  tab.click("Skip ahead")
  expect tally(tab) == ["11.25", "7", "15", "3"]
  read_paper(tab)
  expect tab.texts(css(".dateline span"))[0].equals_no_case_ascii("Morning No. 9999")
  expect tab.texts(css(".paper footer button")) == ["Try this morning again", "Another morning"]
}

test "a fragment is dropped from the address, and its day opens all the same" {
  tab = open_page(address: "/?day=2#desk")
  expect tab.texts(css("#desk h2")) == ["The bus is late again"] and tab.address() == "/?day=2"
}

test "a bad number opens Monday, and an address with both goes by its day" {
  set_time_limit(120s)
  (query, day) = each(
    ("day=0", "Monday"),
    ("day=10000", "Monday"),
    ("day=soon", "Monday"),
    ("market=0", "Monday"),
    ("market=1000", "Monday"),
    ("market=x", "Monday"),
    ("day=3&market=7", "Wednesday"),
    ("day=x&market=7", "Monday"),
    ("market=7&day=", "Monday"),
  )
  tab = open_page(address: "/?{query}")
  expect tab.attribute(css("nav [aria-current]"), "aria-label") == day
  expect tab.is_visible(if day == "Monday" { "The bus is late" } else { "Two rumours, and no bus" })
}

test "any morning has an address that brings back the same town" {
  tab = open_page()
  tab.click("Any morning")
  tab.click("Skip ahead")
  friend = step_outside(address: tab.address())
  expect tab.address() != "/" and friend.texts(css(".roster li")) == tab.texts(css(".roster li"))
}

test "the masthead deals a market day, and so does Another morning after one" {
  tab = open_page()
  tab.click("Market day")
  first = tab.address()
  expect current_morning(tab) == [first.replace("/?market=", "Market day No. ")]
  tab.click("Skip ahead")
  read_paper(tab)
  tab.click("Another morning")
  expect tab.address() != first and tally(tab)[..2] == ["11.00", "7"]
  expect current_morning(tab) == [tab.address().replace("/?market=", "Market day No. ")]
}

test "changing the day in the middle of a conversation starts afresh, and so does Back" {
  tab = step_outside()
  approach(tab, "Posy")
  tab.click("Friday")
  expect tally(tab) == ["11.00", "7", "0", "3"] and tab.count(css("#card")) == 0
  wait(3s)
  tab.back()
  expect tally(tab) == ["11.00", "5", "0", "3"]
  wait(25s)
  expect tally(tab) == ["11.35", "5", "9", "3"]
}

test "going from a market day to the day of the same number starts afresh" {
  tab = step_outside(address: "/?market=3")
  tab.click("Wednesday")
  expect tally(tab) == ["11.00", "6", "0", "3"]
  tab.back()
  expect tally(tab) == ["11.00", "7", "0", "3"]
}
