// A morning starts at the top of the page, where the square is.
import test_tabs { BrowserTab, css, wait }
import ./helpers { open_page, read_paper, step_outside, tally }

with test_tabs

// The browser's old place can be put back late, or again and again, so this looks for a while.
fn expect_start_at_top(tab: BrowserTab, address: Str) {
  expect tab.address() == address and tally(tab)[0] == "11.00"
  expect tab.count(css("#square")) == 1 and tab.bounding_box(css("#square")).y >= 0.0
  for _ in 0..4 {
    expect tab.bounding_box(css(".page")).y == 0.0 and tab.bounding_box(css("h1")).y >= 0.0
    wait(500ms)
  }
}

test "the paper's buttons start a morning at the top, and so does Back straight after one" {
  set_time_limit(3m)
  (day, width, height, onward) = each(
    (3, 375, 553, "On to Thursday"),
    (5, 375, 553, "Another morning"),
    (5, 844, 390, "Another morning"),
  )
  tab = step_outside(address: "/?day={day}")
  tab.resize(width, height)
  read_paper(tab)
  way = each("again", "onward", "onward and back")
  tab.click(if way == "again" { "Try this morning again" } else { onward })
  if way == "onward and back" { tab.back() }
  expect_start_at_top(tab, if way == "onward" { tab.address() } else { "/?day={day}" })
}

fn scroll_to_foot(tab: BrowserTab) {
  tab.scroll_by(css("h1"), 0.0, 10000.0)
  wait(1s)
  expect tab.bounding_box(css("h1")).y < -100.0
}

// Where the page is scrolled to when a morning is left, and the way in which it's left.
type Place = top | foot
type Way = back | forward | reload | try_again | on_to_tuesday | link_to_wednesday

// Most mornings are left at the foot of the page, so that the history has places to put back.
const tour: List<(Place, Way)> = [
  (:foot, :reload),
  (:foot, :on_to_tuesday),
  (:foot, :back),
  (:foot, :forward),
  (:foot, :try_again),
  (:foot, :reload),
  (:foot, :back),
  (:foot, :reload),
  (:foot, :forward),
  (:top, :link_to_wednesday),
  (:foot, :back),
  (:top, :forward),
  (:foot, :reload),
]

test "however a morning is come to, it starts at the top, and the history is as it was left" {
  set_time_limit(5m)
  (first, is_left_at_paper) =
    each(("/", true), ("/?day=1&from=a+friend", false), (`/?day=1&from=\#desk`, false))
  tab = open_page(address: first)
  tab.resize(375, 553)
  var history: List<Text> = [tab.address()], at = 0
  expect_start_at_top(tab, history[at])
  for (place, way) in tour {
    if place == :foot {
      tab.click("Skip ahead")
      if is_left_at_paper or way is :try_again | :on_to_tuesday { read_paper(tab) }
      scroll_to_foot(tab)
    }

    match way {
      :back => {
        tab.back()
        at -= 1
      }
      :forward => {
        tab.forward()
        at += 1
      }
      :reload => tab.reload()
      :try_again => tab.click("Try this morning again")
      :on_to_tuesday => {
        tab.click("On to Tuesday")
        history.push("/?day=2")
        at += 1
      }
      :link_to_wednesday => {
        tab.click("Wednesday")
        history.push("/?day=3")
        at += 1
      }
    }

    expect_start_at_top(tab, history[at])
  }
}
