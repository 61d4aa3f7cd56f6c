import test_tabs { BrowserTab, css, wait }
import ../helpers { announce, approach, bus, click_in_place, name_button, open_page, talk, tally }

with test_tabs

// Keeps aiming at the foot of Skip ahead, and presses within 400 ms of its going.
fn press_skip_too_late(tab: BrowserTab) {
  while tab.count(css("button", text: "Skip ahead")) > 0 {
    link = tab.bounding_box("Skip ahead")
    tab.point_at("Skip ahead", link.width / 2.0, link.height - 2.0)
    wait(400ms)
  }

  click_in_place(tab)
}

test "on a phone, a late press on Skip ahead doesn't make the announcement" {
  set_time_limit(120s)
  tab = open_page(address: "/?day=2")
  tab.set_frame_rate(1)
  tab.resize(390, 900)
  press_skip_too_late(tab)
  wait(1s)
  expect tally(tab)[..2] == ["11.35", "5"] and tab.is_enabled(announce)
}

type Showing = briefing | findings | card

fn start_the_clock(tab: BrowserTab, showing: Showing) {
  if showing != :briefing { tab.click("Skip ahead") }
  match showing {
    :briefing => {}
    :findings => tab.click("Wait 5 minutes")

    // On day 46, the scales on this card lose a line in the last minute of the turn.
    :card => {
      for name in ["Old Tom", "Mr Grimes"] { talk(tab, name) }
      approach(tab, "Aunt Maud")
      tab.click("“{bus}”")
      tab.click(name_button("Mr Grimes"))
    }
  }
}

test "a late press on Skip ahead spends nothing, whatever the desk shows and wherever it stands" {
  set_time_limit(3m)
  tab = open_page(address: "/?day=46")
  tab.set_frame_rate(1)
  tab.resize(each(500, 1280), 1200)
  start_the_clock(tab, each(Showing.all))
  turns = tally(tab)[1]
  press_skip_too_late(tab)
  wait(1s)
  expect tally(tab)[1] == turns and tab.count(css(".replies")) == 0
}
