// Backing out of a conversation, on the page.
import test_tabs { BrowserTab, css, wait }
import ../helpers {
  announce, approach, back_out, bowls, bus, hint, is_talking, queue, read_paper, speak_up,
  spend_turn, step_outside, talk, tally,
}

with test_tabs

test "backing out leaves the time, the turns, the queue and the news as they were" {
  set_time_limit(120s)
  tab = step_outside(address: "/?day=2")
  talk(tab, "Old Tom")
  talk(tab, "Aunt Maud", words: bus)
  queuing = queue(tab)
  back_out(tab, "Old Tom")
  expect tally(tab)[..3] == ["11.45", "3", "4"] and queue(tab) == queuing
  expect tab.texts(css(".news")) == [
    "Aunt Maud, Dr Okafor, Mr Gudgeon, Posy, Nurse Quill, Mr Lomax and Mr Grimes left the queue.",
  ]
  wait(10s)
  expect tally(tab)[0] == "11.45"

  for _ in 0..3 { back_out(tab, "Aunt Maud") }
  expect tally(tab)[1] == "3" and tab.count(css(".speaking")) == 0
  talk(tab, "Aunt Maud", words: speak_up)
  expect tally(tab)[..2] == ["11.50", "2"] and tab.count(css("#card .speaking")) == 1
  read_paper(tab)
  tab.click("Who left because of whom")
  expect tab.texts(css("#moves li")).has("11.46 Canon Plum because of Aunt Maud speaking up")
}

test "the last turn can be backed out of, and then spent on anything" {
  tab = step_outside()
  talk(tab, "Alfie")
  for _ in 0..3 { spend_turn(tab, "Wait 5 minutes") }

  back_out(tab, "Alfie")
  expect tally(tab)[..2] == ["11.55", "1"]
  for label in [announce, "Wait 5 minutes", "Wait until noon"] { expect tab.is_enabled(label) }
  talk(tab, "Posy", words: bowls)
  read_paper(tab)
  expect tab.texts(css(".paper h2")) == ["Bus Late"]
}

// The story, and both lists of moves.
fn thursdays_paper(is_backing_out: Bool) -> List<List<Text>> {
  tab = step_outside(address: "/?day=4")
  talk(tab, "Posy")
  talk(tab, "Colonel Brace", words: bus)
  expect tally(tab)[0] == "11.40"
  if is_backing_out { back_out(tab, "Posy") }
  talk(tab, "Colonel Brace", words: speak_up)
  spend_turn(tab, "Wait until noon")
  expect queue(tab) == ["Posy", "Old Tom", "Aunt Maud", "Mr Crumb", "Alfie", "Mr Gudgeon"]

  read_paper(tab)
  joinings = tab.texts(css("#moves li"))
  tab.click("Who left because of whom")
  paper = [tab.texts(css(".story p")), joinings, tab.texts(css("#moves li"))]
  tab.close()
  paper
}

test "the paper is word for word what it would have been" {
  set_time_limit(120s)
  paper = thursdays_paper(is_backing_out: true)
  expect paper.all(lines => not lines.is_empty()) and paper[1] != paper[2]
  expect paper == thursdays_paper(is_backing_out: false)
}

test "Never mind comes after what can be said, and goes once something has been" {
  tab = step_outside()
  talk(tab, "Miss Wren")
  approach(tab, "Miss Wren")
  expect tab.texts(css("#card button")) == ["“Good morning, then.”", "Never mind"]
  tab.click("“Good morning, then.”")
  expect not tab.is_visible("Never mind")
  wait(3s)
  expect tally(tab)[..2] == ["11.45", "3"]
}

test "a first word has no Never mind, since it has already given away what they know" {
  tab = step_outside()
  talk(tab, "Miss Wren")
  approach(tab, "Posy")
  expect tab.has_text(css("blockquote"), "Ask Alfie")
  expect tab.texts(css("#card button")) == ["“{bus}”", "“Good morning, then.”"]
}

// Monday at 11.40, in a second word with Alfie.
fn with_alfie_again() -> BrowserTab {
  tab = step_outside()
  talk(tab, "Alfie")
  approach(tab, "Alfie")
  tab
}

test "Escape closes the handbook, then backs out, and then does nothing" {
  tab = with_alfie_again()
  tab.click("Rules")
  if each(false, true) { tab.click(css("dialog h3", text: "What you can do")) }
  tab.press("escape")
  expect tab.count(css("dialog")) == 0 and is_talking(tab)
  tab.press("escape")
  expect not is_talking(tab) and tab.is_focused(css("#card")) and tally(tab)[1] == "4"

  screen = tab.screen()
  tab.press("escape")
  expect tab.screen() == screen and tab.is_focused(css("#card"))
  tab.press_in("Rules", "escape")
  expect tab.is_focused("Rules")
}

test "an Escape that's held down only closes the handbook" {
  tab = with_alfie_again()
  tab.click("Rules")
  tab.key_down("escape")
  tab.key_repeat("escape")
  tab.key_up("escape")
  expect tab.count(css("dialog")) == 0 and is_talking(tab)
}

test "Escape backs out after a click on the square, or on nothing" {
  tab = with_alfie_again()
  tab.click(css(each("#square", "h1")))
  tab.press("escape")
  expect not is_talking(tab) and tab.is_focused(css("#card"))
}

test "Escape doesn't end a first word, or take back what has been said" {
  tab = step_outside()
  approach(tab, "Alfie")
  tab.press("escape")
  expect is_talking(tab)
  tab.click("“Good morning, then.”")
  tab.press("escape")
  wait(3s)
  expect tally(tab)[..2] == ["11.40", "4"]
}

test "a hint that was asked for is still showing after backing out, until the turn is spent" {
  tab = step_outside(address: "/?day=2")
  talk(tab, "Old Tom")
  back_out(tab, "Old Tom")
  expect tab.count(css(".counsel")) == 0
  tab.click("Ask the head cashier for a hint")
  given = hint(tab)
  back_out(tab, "Old Tom")
  expect given.size == 1 and hint(tab) == given
  talk(tab, "Old Tom")
  expect tab.count(css(".counsel")) == 0
}
