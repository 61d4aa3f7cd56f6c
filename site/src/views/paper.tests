import test_tabs { BrowserTab, css }
import ../helpers {
  announce, bowls, bus, follow_lesson, hint, read_lesson, read_paper, speak_up, spend_turn,
  step_outside, talk, tally,
}

with test_tabs

const could_do_better = "This morning can end with nobody but the passengers in the queue."

fn headlines(tab: BrowserTab) -> List<Text> { tab.texts(css(".paper hgroup > *")) }

test "a clerk who does nothing reads of a run, and can try again" {
  tab = step_outside()
  read_paper(tab)
  expect tab.texts(css(".paper h2")) == ["Run on the Savings Bank"]
  tab.click("Try this morning again")
  expect tally(tab) == ["11.00", "5", "0", "3"] and tab.is_visible("The bus is late")
}

test "moving the aunt saves the bank" {
  tab = step_outside()
  talk(tab, "Miss Wren")
  talk(tab, "Aunt Maud", words: bus)
  read_paper(tab)
  expect tab.texts(css(".paper h2")) == ["Savings Bank Stands Firm"]
  expect tab.has_text(css(".story"), "the till paid Posy and Mrs Tubb.")
}

test "clearing up the rumour leaves nothing to report but the bus" {
  tab = step_outside()
  talk(tab, "Alfie")
  talk(tab, "Posy", words: bowls)
  expect tally(tab) == ["11.45", "3", "0", "3"]
  expect hint(tab) == ["I can think of nothing more. Stand still, and look solvent."]
  read_paper(tab)
  expect headlines(tab)
    == ["Bus Late", "Nothing else happens. Junior clerk thought to have had a quiet day"]
  expect not tab.is_visible(could_do_better)
}

test "the paper of a bank that stands firm says that the morning can end better" {
  tab = step_outside()
  talk(tab, "Miss Wren")
  for name in ["Aunt Maud", "Posy"] { talk(tab, name, words: bus) }
  talk(tab, "Mr Crumb")
  expect tab.texts(css(".against li")) == ["Own hunch −2", "Aunt Maud gave up −1"]
  read_paper(tab)
  expect headlines(tab) == [
    "Savings Bank Stands Firm",
    "All who asked were paid, and are expected to pay it back in tomorrow",
  ]
  expect tab.is_visible(could_do_better)
}

test "the announcement alone ends in a run, as the desk says at noon and the paper after it" {
  tab = step_outside()
  spend_turn(tab, announce)
  expect tab.is_visible("Nothing yet. Somebody in this square must know something.")
  spend_turn(tab, "Wait until noon")
  expect tab.texts(css("#desk h2")) == ["Noon, and here is the bus"]
  expect tab.texts(css("#verdict"))
    == ["When the doors opened at noon, 5 people wanted their money, and the till could pay 3."]
  read_paper(tab)
  expect headlines(tab)
    == ["Run on the Savings Bank", "Till runs dry at noon. Bank was perfectly sound until then"]
  expect not tab.is_visible(could_do_better)
}

test "what would have done it is closed at first, and is the same however the morning went" {
  tab = step_outside()
  if each(false, true) {
    talk(tab, "Miss Wren")
    talk(tab, "Aunt Maud", words: bus)
  }

  read_paper(tab)
  lesson: List<Text> = [
    "11.35 Alfie, who knows about the suitcase: “Good morning, then.”",
    "11.40 Posy: “The suitcase held the manager's bowls.”",
  ]
  expect not tab.is_visible(lesson[0])
  expect read_lesson(tab) == lesson and tab.is_visible(lesson[0])

  tab.click("Try this morning again")
  tab.click("Skip ahead")
  read_paper(tab)
  expect not tab.is_visible(lesson[0])
}

test "what would have done it says who knows about the bus, and whom to ask to speak up" {
  tab = step_outside(address: "/?market=7")
  read_paper(tab)
  expect read_lesson(tab) == [
    "11.25 Posy, who knows about the sacks: “Good morning, then.”",
    "11.30 Nurse Quill: “The sacks were full of potatoes.”",
    "11.35 Mrs Tubb, who knows about the bus: “Good morning, then.”",
    "11.40 Mrs Mistry: “{bus}”",
    "11.45 Mrs Mistry: “{speak_up}”",
    "11.50 Colonel Brace: “{bus}”",
    "11.55 Miss Thrale: “{bus}”",
  ]
}

test "doing what would have done it gets two stars, and that paper doesn't offer it" {
  tab = step_outside()
  read_paper(tab)
  expect tab.is_visible("What would have done it")
  follow_lesson(tab)
  expect tab.texts(css(".paper h2")) == ["Bus Late"]
    and not tab.is_visible("What would have done it")
}
