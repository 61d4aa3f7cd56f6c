import test_tabs { css }
import ../helpers { bowls, bus, follow_lesson, read_lesson, read_paper, step_outside, talk, tally }

with test_tabs

test "a clerk who does nothing reads of a run, and can try again" {
  tab = step_outside()
  read_paper(tab)
  expect tab.texts(css(".paper h2")) == ["Run on the Savings Bank"]
  tab.click("Try this morning again")
  expect tally(tab) == ["11.00", "5", "0", "3"] and tab.is_visible("The bus is late")
}

test "moving the aunt saves the bank" {
  tab = step_outside()
  talk(tab, "Miss Wren")
  talk(tab, "Aunt Maud", words: bus)
  read_paper(tab)
  expect tab.texts(css(".paper h2")) == ["Savings Bank Stands Firm"]
  expect tab.has_text(css(".story"), "the till paid Posy and Mrs Tubb.")
}

test "clearing up the rumour leaves nothing to report but the bus" {
  tab = step_outside()
  talk(tab, "Alfie")
  talk(tab, "Posy", words: bowls)
  read_paper(tab)
  expect tab.texts(css(".paper h2")) == ["Bus Late"]
}

test "what would have done it is closed at first, and is the same however the morning went" {
  tab = step_outside()
  if each(false, true) {
    talk(tab, "Miss Wren")
    talk(tab, "Aunt Maud", words: bus)
  }

  read_paper(tab)
  lesson: List<Text> = [
    "11.35 Alfie, who knows about the suitcase: “Good morning, then.”",
    "11.40 Posy: “The suitcase held the manager's bowls.”",
  ]
  expect not tab.is_visible(lesson[0])
  expect read_lesson(tab) == lesson and tab.is_visible(lesson[0])

  tab.click("Try this morning again")
  tab.click("Skip ahead")
  read_paper(tab)
  expect not tab.is_visible(lesson[0])
}

test "doing what would have done it gets two stars, and that paper doesn't offer it" {
  tab = step_outside()
  read_paper(tab)
  expect tab.is_visible("What would have done it")
  follow_lesson(tab)
  expect tab.texts(css(".paper h2")) == ["Bus Late"]
    and not tab.is_visible("What would have done it")
}
