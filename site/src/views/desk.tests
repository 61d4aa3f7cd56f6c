import test_tabs { BrowserTab, becomes_true, css, wait }
import ../helpers { open_page, tally }

with test_tabs

// Presses a quarter of a second after the clock has stopped, at the foot of where Skip ahead was.
fn press_skip_too_late(tab: BrowserTab) {
  tab.hover("Skip ahead")
  link = tab.bounding_box("Skip ahead")
  tab.point_at("Skip ahead", link.width / 2.0, link.height - 2.0)
  expect becomes_true(30s, () => tab.count(css("button", text: "Skip ahead")) == 0)
  wait(250ms)
  tab.pointer_down()
  tab.pointer_up()
}

test "on a phone, a late press on Skip ahead doesn't make the announcement" {
  tab = open_page(address: "/?day=2")
  tab.resize(390, 900)
  press_skip_too_late(tab)
  wait(1s)
  expect tally(tab)[..2] == ["11.35", "5"] and tab.is_enabled("Announce that the bank is sound")
}
