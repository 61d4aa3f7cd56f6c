import test_tabs { BrowserTab, css, wait }
import ../helpers { approach, bowls, bus, open_page, queue, read_paper, step_outside, talk, tally }

with test_tabs

fn stars_shown(tab: BrowserTab) -> List<Text> { tab.texts(css("nav small")) }

test "the best outcome is kept through a worse try and a reload" {
  tab = step_outside()
  talk(tab, "Miss Wren")
  talk(tab, "Aunt Maud", words: bus)
  read_paper(tab)
  expect stars_shown(tab) == ["★☆", "☆☆", "☆☆", "☆☆", "☆☆"]

  tab.click("Try this morning again")
  tab.click("Skip ahead")
  read_paper(tab)
  tab.reload()
  expect stars_shown(tab)[0] == "★☆"

  tab.click("Skip ahead")
  talk(tab, "Alfie")
  talk(tab, "Posy", words: bowls)
  read_paper(tab)
  tab.click("On to Tuesday")
  expect stars_shown(tab) == ["★★", "☆☆", "☆☆", "☆☆", "☆☆"]
  expect tab.address() == "/?day=2" and tab.is_visible("The bus is late again")
}

test "changing the day in the middle of a conversation starts afresh, and so does Back" {
  tab = step_outside()
  approach(tab, "Posy")
  tab.click("Friday")
  expect tally(tab) == ["11.00", "7", "0", "3"] and tab.count(css("#card")) == 0
  wait(3s)
  tab.back()
  expect tally(tab) == ["11.00", "5", "0", "3"]
  wait(25s)
  expect tally(tab) == ["11.35", "5", "9", "3"]
}

test "any morning has an address that brings back the same town" {
  tab = open_page()
  tab.click("Any morning")
  tab.click("Skip ahead")
  friend = step_outside(address: tab.address())
  expect tab.address() != "/" and friend.texts(css(".roster li")) == tab.texts(css(".roster li"))
}

// Only a page test runs the dealer as JavaScript. This is the town that it deals as native code.
test "an old address opens the town that it has always opened" {
  tab = step_outside(address: "/?day=1234")
  expect tally(tab) == ["11.25", "7", "15", "3"]
  expect queue(tab) == [
    "Mr Gudgeon", "Miss Lark", "Dr Okafor", "Canon Plum", "Mr Grimes", "Mr Lomax", "Nurse Quill",
    "Mrs Mistry", "Mr Figaro", "Old Tom", "Aunt Maud", "Mrs Tubb", "Mr Crumb", "Mrs Haddock",
    "Colonel Brace", "Miss Thrale", "PC Dobbs",
  ]
  expect tab.texts(css("#elsewhere li")) == ["Alfie", "Miss Wren", "Posy"]
}

test "an address with a day that doesn't exist opens Monday" {
  tab = open_page(address: "/?day={each("0", "10000", "soon")}")
  expect tab.is_visible("The bus is late")
}

test "the sound starts off, and a morning plays through with it on" {
  tab = open_page()
  expect tab.attribute("Sound", "aria-pressed") == "false"
  tab.click("Sound")
  wait(20s)
  read_paper(tab)
  expect tab.attribute("Sound", "aria-pressed") == "true"
    and tab.is_visible("Run on the Savings Bank")
}
