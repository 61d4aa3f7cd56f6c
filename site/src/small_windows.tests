// The page on a phone. test/large_text.mjs tries it with large text too.
import test_tabs { css }
import ./helpers { approach, read_lesson, read_paper, speak_up, spend_turn, step_outside, talk }
import ./rules/days { setup_for_market }
import ./rules/players { opening }

with test_tabs

test "the paper opens at its headline, and a whole morning fits a phone" {
  (width, height) = each((1280, 720), (360, 700), (320, 568))
  tab = step_outside(address: "/?day=5")
  tab.resize(width, height)
  talk(tab, "Aunt Maud")
  expect not tab.overflows_horizontally(css("html, .page, nav, .morning > *"))
  read_paper(tab)
  expect 0.0 <= tab.bounding_box(css(".paper h2")).y < 400.0
  expect tab.bounding_box(css("#diagram")).width == tab.bounding_box(css("#moves")).width
  expect not tab.overflows_horizontally(css("html, .page, .paper, [role=tablist]"))
}

test "a market day fits a window 320 pixels wide" {
  set_time_limit(120s)
  morning = opening(setup_for_market(999))
  onlooker = morning.square.present().filter(who => not morning.square.queue.has(who))[0]
  tab = step_outside(address: "/?market=999")
  tab.resize(320, 568)
  approach(tab, onlooker.title)
  expect not tab.overflows_horizontally(css("html, .page, nav, .morning > *, .replies > *"))
  spend_turn(tab, "“{speak_up}”")
  expect not tab.overflows_horizontally(css("html, .page, .morning > *, #card header"))
  read_paper(tab)
  expect not read_lesson(tab).is_empty()
  expect not tab.overflows_horizontally(css("html, .page, .paper, .dateline, #lesson, #lesson li"))
}
