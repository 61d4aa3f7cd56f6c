import test_tabs { css, wait }
import ../helpers {
  approach, bowls, click_square, name_button, speak_up, step_outside, talk, tally,
}

with test_tabs

test "a conversation shows what weighs with someone" {
  tab = step_outside()
  approach(tab, "Colonel Brace")
  expect tab.texts(css(".role")) == ["Only copies"]
  expect tab.texts(css(".for li")) == ["Canon Plum queuing +3", "Mr Crumb queuing +1"]
  expect tab.texts(css(".against li")) == ["Own hunch −2"]
  expect tab.texts(css(".balance")) == ["On balance +2, enough to queue"]
  expect tab.texts(css(".sight")) == ["Can see Canon Plum and Mr Crumb. Distrusts announcements."]
  expect tab.texts(css(".replies button")) == ["“Good morning, then.”"]
}

test "a passenger points out the other passenger, and someone who had a fright names the witness" {
  tab = step_outside()
  talk(tab, "Miss Wren")
  expect tab.texts(css(".sight")) == ["Is watching nobody. Is travelling with Mr Lomax."]
  talk(tab, "Posy")
  expect tab.texts(css(".sight")) == ["Is watching nobody. Says to ask Alfie."]
}

test "a conversation can't be walked out of, or begun while the clock runs" {
  tab = step_outside()
  approach(tab, "Posy")
  click_square(tab, 287.0, 280.0)
  expect tab.texts(css("#card h2")) == ["Posy"] and tab.is_disabled(name_button("Aunt Maud"))

  tab.click("“Good morning, then.”")
  tab.click(name_button("Aunt Maud"))
  expect tab.is_disabled("Have a word") and tab.count(css("blockquote")) == 0
  wait(2s)
  expect tab.is_enabled("Have a word") and tally(tab)[..2] == ["11.40", "4"]
}

test "a witness agrees to speak up, and a passenger cares only for the bus" {
  tab = step_outside()
  talk(tab, "Alfie", words: speak_up)
  expect tab.texts(css("blockquote"))
    == ["With pleasure. It has never lost a penny of mine, and I shall say so."]
  expect tab.texts(css(".for li")) == ["Aunt Maud queuing +4"]
  expect tab.texts(css(".against li")) == ["Knows about the suitcase −6"]

  talk(tab, "Miss Wren", words: bowls)
  expect tab.texts(css("blockquote")) == ["I dare say. Will it make the bus come any sooner?"]
  expect tab.texts(css(".for li")) == ["A bus to catch +9"]
  expect tab.texts(css(".against li")) == ["Nothing"]
}
