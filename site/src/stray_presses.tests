// Late presses and double clicks, which land on a button that has only just come under the pointer.
import test_tabs { BrowserTab, css, wait }
import ./helpers {
  announce, approach, back_out, bus, click_in_place, is_talking, name_button, open_page,
  step_outside, talk, tally,
}

with test_tabs

// Keeps aiming at the foot of Skip ahead, and presses within 400 ms of its going.
fn press_skip_too_late(tab: BrowserTab) {
  while tab.count(css("button", text: "Skip ahead")) > 0 {
    link = tab.bounding_box("Skip ahead")
    tab.point_at("Skip ahead", link.width / 2.0, link.height - 2.0)
    wait(400ms)
  }

  click_in_place(tab)
}

test "on a phone, a late press on Skip ahead doesn't make the announcement" {
  set_time_limit(120s)
  tab = open_page(address: "/?day=2")
  tab.set_frame_rate(1)
  tab.resize(390, 900)
  press_skip_too_late(tab)
  wait(1s)
  expect tally(tab)[..2] == ["11.35", "5"] and tab.is_enabled(announce)
}

type Showing = briefing | known_facts | card

fn start_the_clock(tab: BrowserTab, showing: Showing) {
  if showing != :briefing { tab.click("Skip ahead") }
  match showing {
    :briefing => {}
    :known_facts => tab.click("Wait 5 minutes")

    // On day 46, the scales on this card lose a line in the last minute of the turn.
    :card => {
      for name in ["Old Tom", "Mr Grimes"] { talk(tab, name) }
      approach(tab, "Aunt Maud")
      tab.click("“{bus}”")
      tab.click(name_button("Mr Grimes"))
    }
  }
}

test "a late press on Skip ahead spends nothing, whatever the desk shows and wherever it stands" {
  set_time_limit(3m)
  tab = open_page(address: "/?day=46")
  tab.set_frame_rate(1)
  tab.resize(each(500, 1280), 1200)
  start_the_clock(tab, each(Showing.all))
  turns = tally(tab)[1]
  press_skip_too_late(tab)
  wait(1s)
  expect tally(tab)[1] == turns and tab.count(css(".replies")) == 0
}

test "the turns are held for just half a second after the clock stops, even if the day is changed" {
  tab = step_outside()
  tab.click("Wait 5 minutes")
  while tally(tab)[0] != "11.40" { wait(50ms) }
  wait(300ms)
  expect tab.is_disabled(announce)
  if each(false, true) {
    tab.click("Tuesday")
    tab.click("Skip ahead")
  }

  wait(300ms)
  expect tab.is_enabled(announce)
}

test "a double click spends no more than a single one" {
  tab = open_page()
  tab.double_click("Skip ahead")
  expect tally(tab)[..2] == ["11.35", "5"]
  talk(tab, "Alfie")
  talk(tab, "Miss Wren")
  talk(tab, "Posy")
  tab.click(name_button("Aunt Maud"))
  tab.double_click("Have a word")
  expect tab.count(css(".replies button")) == 3
  tab.double_click("“Good morning, then.”")
  tab.click("Skip ahead")
  tab.click(name_button("Posy"))
  tab.double_click("Have another word")
  expect tab.count(css(".replies button")) == 3 and tally(tab)[1] == "1"
}

test "a double click opens a conversation, or backs out of it, and does no more" {
  set_time_limit(120s)
  tab = step_outside()
  (width, height) = each((1280, 720), (320, 568))
  tab.resize(width, height)
  talk(tab, "Alfie")
  tab.double_click("Have another word")
  expect is_talking(tab)
  expect not tab.overflows_horizontally(css("html, .page, .morning > *, #card button"))
  tab.double_click("Never mind")
  expect not is_talking(tab) and tab.is_enabled(announce) and tally(tab)[..2] == ["11.40", "4"]
  expect tab.is_focused(css("#card"))
}

test "a double click on Never mind doesn't press the button that comes under the pointer" {
  set_time_limit(120s)
  tab = step_outside()
  tab.resize(320, 1400)
  for name in ["Alfie", "Miss Wren", "Old Tom"] { talk(tab, name) }
  (name, button) = each(("Alfie", announce), ("Old Tom", "Wait until noon"))
  back_out(tab, name)
  coming = tab.bounding_box(button)
  approach(tab, name)
  box = tab.bounding_box("Never mind")
  expect box.overlaps(coming)
  tab.point_at("Never mind", coming.x - box.x + 20.0, max(coming.y - box.y, 0.0) + 4.0)
  tab.double_click("Never mind")
  expect not is_talking(tab) and tab.is_enabled(announce) and tally(tab)[..2] == ["11.50", "2"]
  expect tab.is_focused(css("#card"))
}

test "a double click that opens a conversation doesn't press the Never mind that comes under it" {
  tab = step_outside()
  tab.resize(320, 568)
  talk(tab, "Alfie")

  // With its button at the foot of the window, the card scrolls up as the conversation opens.
  tab.hover(css("h1"))
  tab.hover("Have another word")
  box = tab.bounding_box("Have another word")
  tab.double_click("Have another word")
  expect is_talking(tab) and tab.bounding_box("Never mind").overlaps(box)
}
