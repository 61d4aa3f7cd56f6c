// Speaking up, as the page shows it.
import test_tabs { BrowserTab, css, wait }
import ../helpers {
  announce, approach, bus, name_button, queue, read_paper, speak_up, spend_turn, step_outside, talk,
  tally,
}

with test_tabs

// Whether their name button, their card and the picture each show them speaking up. They stand at
// (x, y) in the picture when they aren't queuing.
fn signs_of_speaking(tab: BrowserTab, name: Str, x: F64, y: F64) -> List<Bool> {
  tab.click(name_button(name))
  wait(6s)
  scale = tab.bounding_box(css("#square")).width / 1000.0
  color = tab.color_at(css("#square"), (x - 22.5) * scale, (y - 19.0) * scale)
  [
    tab.attribute(name_button(name), "aria-description") is some(said)
      and said.ends_with(", speaking up"),
    tab.texts(css(".roster button:has(.speaking)")) == [name],
    tab.texts(css("#card .speaking")) == ["Speaking up"],
    (color.r, color.g, color.b) == (0x2c, 0x6e, 0x55),
  ]
}

test "the aunt speaks up, and the paper traces the Canon's leaving to it" {
  tab = step_outside(address: "/?day=2")
  talk(tab, "Old Tom")
  talk(tab, "Aunt Maud", words: bus)
  talk(tab, "Aunt Maud", words: speak_up)
  expect tab.texts(css(".news")) == ["Canon Plum left the queue."]
  read_paper(tab)
  expect tab.has_text(css(".story"), "3 people wanted their money")
  tab.click("Who left because of whom")
  expect tab.texts(css("#moves li")).has("11.42 Dr Okafor because of Aunt Maud")
  tab.click("11.46 Canon Plum because of Aunt Maud speaking up")
  expect tab.texts(css(".mind li")) == [
    "Miss Thrale queuing +2",
    "PC Dobbs queuing +2",
    "Old Tom queuing +1",
    "Own hunch −3",
    "Aunt Maud speaking up −4",
  ]
  expect tab.texts(css(".balance")) == ["On balance −2, not enough to queue"]
}

test "someone is shown as speaking up from when they're asked until they rejoin" {
  set_time_limit(120s)
  tab = step_outside(address: "/?day=2")
  talk(tab, "Old Tom")
  talk(tab, "Miss Thrale", words: bus)
  expect signs_of_speaking(tab, "Miss Thrale", 410.0, 478.0) == [false, false, false, false]
  talk(tab, "Miss Thrale", words: speak_up)
  expect signs_of_speaking(tab, "Miss Thrale", 410.0, 478.0) == [true, true, true, true]

  spend_turn(tab, announce)
  expect queue(tab) == ["Old Tom", "Mrs Tubb", "PC Dobbs", "Miss Thrale", "Miss Wren"]
  expect signs_of_speaking(tab, "Miss Thrale", 287.0, 320.0) == [false, false, false, false]
}

test "the request isn't offered to someone who is speaking up already, or is in the queue" {
  tab = step_outside()
  approach(tab, "Alfie")
  expect tab.texts(css(".replies button")) == ["“{speak_up}”", "“Good morning, then.”"]
  spend_turn(tab, "“{speak_up}”")
  expect tab.texts(css(".balance")) == ["On balance −2, not enough to queue"]
  expect tally(tab)[1] == "4" and tab.is_visible("Nobody has moved.")

  approach(tab, each("Alfie", "Posy"))
  expect tab.is_visible("“Good morning, then.”") and not tab.is_visible("“{speak_up}”")
}

test "the paper thanks a speaker who kept someone out, and its list of moves gains nothing" {
  set_time_limit(120s)
  tab = step_outside(address: "/?day=379")
  talk(tab, "Posy")
  for name in ["Aunt Maud", "Dr Okafor"] { talk(tab, name, words: bus) }
  talk(tab, "Canon Plum", words: speak_up)
  spend_turn(tab, announce)
  for name in ["PC Dobbs", "Miss Thrale"] { talk(tab, name, words: bus) }
  read_paper(tab)
  expect tab.texts(css(".paper h2")) == ["Savings Bank Stands Firm"]
  expect tab.has_text(
    css(".story"),
    "Canon Plum spoke up for the bank, which kept Colonel Brace out of the queue.",
  )
  tab.click("Who left because of whom")
  expect tab.has_text(css("#moves"), "because of")
    and not tab.has_text(css("#moves"), "speaking up")
}
