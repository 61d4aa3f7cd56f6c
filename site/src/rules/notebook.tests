import ./monday
import ./players { have_a_word, opening }

test "a note names the witness, and nobody has one until they've been met" {
  var morning = opening(monday.setup())
  expect note_on(morning, :posy) is none
  have_a_word(edit morning, :posy)
  expect note_on(morning, :posy)?.lead == Who.alfie
}
