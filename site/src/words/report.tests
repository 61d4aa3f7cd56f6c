import ../rules/monday
import ../rules/players { announce, have_a_word, opening, wait_until_noon }

fn monday_with(visits: [Who], announces: Bool) -> Morning {
  var morning = opening(monday.setup())
  for who in visits { have_a_word(edit morning, who) }
  if announces { announce(edit morning) }
  wait_until_noon(edit morning)
  morning
}

test "the story of a morning on which the clerk did nothing" {
  // The Colonel arrives at 11.24 and joins in that minute, and Old Tom in the next.
  expect story(monday_with([], false)) == [
    "The Number 9 bus was delayed today by geese. Miss Wren and Mr Lomax waited for it outside the savings bank, and by 11.26 there were 9 others waiting there for their money.",
    "Posy took fright at the suitcase. The suitcase held the manager's bowls, as Alfie could have told anyone who asked.",
    "Another 8 joined who knew nothing against the bank at all. Nobody was more copied than Aunt Maud, who drew in Mr Crumb and Canon Plum.",
    "The junior clerk asked nobody anything. When the doors opened at noon, 9 people wanted their money, and the till could pay 3.",
  ]
}

test "the story credits the witness, and keeps the peak after the queue has gone" {
  told = story(monday_with([:alfie, :posy], false))
  expect told[0].contains("by 11.26 there were 9 others")
  expect told[1].ends_with("as Alfie told the clerk.")
  expect told[3]
    == "The junior clerk had a word with Alfie and Posy. When the doors opened at noon, nobody wanted a penny."
}

test "the story counts those whom the announcement alarmed, who don't include a passenger" {
  // The wary are the aunt, the Colonel, Mrs Haddock, Mrs Tubb, Old Tom and Mr Lomax.
  told = story(monday_with([:wren, :maud], true))
  expect told[3].contains("made 5 of its 12 hearers")
  expect told[3].ends_with("the till paid Posy and Mrs Tubb.")
}

test "the story gives the truth of a fright that had no witness" {
  var setup = monday.setup()
  setup.parts[:alfie].scrap = :hunch(:nothing)
  morning = opening(setup)
  expect story(morning)[1]
    == "Posy took fright at the suitcase. The suitcase held the manager's bowls, though nobody in the square could have said so."
}
