import test_tabs { BrowserTab, css, wait }
import ../helpers {
  bowls, bus, follow_lesson, open_page, read_lesson, read_paper, step_outside, talk, tally,
}

with test_tabs

test "a clerk who does nothing reads of a run, and can try again" {
  tab = step_outside()
  read_paper(tab)
  expect tab.texts(css(".paper h2")) == ["Run on the Savings Bank"]
  tab.click("Try this morning again")
  expect tally(tab) == ["11.00", "5", "0", "3"] and tab.is_visible("The bus is late")
}

test "moving the aunt saves the bank" {
  tab = step_outside()
  talk(tab, "Miss Wren")
  talk(tab, "Aunt Maud", words: bus)
  read_paper(tab)
  expect tab.texts(css(".paper h2")) == ["Savings Bank Stands Firm"]
  expect tab.has_text(css(".story"), "the till paid Posy and Mrs Tubb.")
}

test "clearing up the rumour leaves nothing to report but the bus" {
  tab = step_outside()
  talk(tab, "Alfie")
  talk(tab, "Posy", words: bowls)
  read_paper(tab)
  expect tab.texts(css(".paper h2")) == ["Bus Late"]
}

test "on a small phone, trying again starts with the square in sight" {
  tab = step_outside(address: "/?day=3")
  tab.resize(375, 553)
  read_paper(tab)
  tab.click("Try this morning again")
  expect tab.bounding_box(css("#square")).y >= 0.0
}

test "however a morning is begun from the foot of the paper, it starts at the top of the page" {
  set_time_limit(120s)
  (width, height) = each((375, 553), (844, 390))
  tab = step_outside(address: "/?day=5")
  tab.resize(width, height)
  read_paper(tab)
  way = each("again", "onward", "onward and back")
  tab.click(if way == "again" { "Try this morning again" } else { "Another morning" })
  if way == "onward and back" { tab.back() }
  wait(1s)
  expect tab.count(css("#square")) == 1 and tab.bounding_box(css("h1")).y >= 0.0
}

fn scroll_to_foot(tab: BrowserTab) {
  tab.scroll_by(css("h1"), 0.0, 10000.0)
  wait(1s)
  expect tab.bounding_box(css("h1")).y < -100.0
}

// The browser's old place can be put back late, or again and again, so this looks for a while.
fn expect_start_at_top(tab: BrowserTab, address: Str) {
  expect tab.address() == address and tally(tab)[0] == "11.00"
  for _ in 0..4 {
    expect tab.bounding_box(css(".page")).y == 0.0
    wait(500ms)
  }
}

test "Back, Forward and a reload each start a morning at the top of the page" {
  set_time_limit(120s)
  tab = open_page(address: "/?day=2")
  tab.resize(375, 553)
  tab.click("Wednesday")
  tab.click("Skip ahead")
  read_paper(tab)
  scroll_to_foot(tab)
  tab.back()
  expect_start_at_top(tab, "/?day=2")
  tab.forward()
  expect_start_at_top(tab, "/?day=3")

  tab.click("Skip ahead")
  read_paper(tab)
  scroll_to_foot(tab)
  tab.reload()
  expect_start_at_top(tab, "/?day=3")
}

type Way = back | forward | reload | try_again | next_morning

// Every morning is left at the foot of the page, so each step of the history has a place to put
// back.
test "however a morning is come to, it starts at the top, and the history is as it was left" {
  set_time_limit(4m)
  (first, is_left_at_paper) =
    each(("/", true), ("/?day=1&from=a+friend", false), (`/?day=1&from=\#desk`, false))
  tab = open_page(address: first)
  tab.resize(375, 553)
  var history: List<Text> = [tab.address()], at = 0
  expect_start_at_top(tab, history[at])
  for way in [
    Way.reload,
    :next_morning,
    :back,
    :forward,
    :try_again,
    :reload,
    :back,
    :reload,
    :forward,
  ] {
    tab.click("Skip ahead")
    if is_left_at_paper or way is :try_again | :next_morning { read_paper(tab) }
    scroll_to_foot(tab)
    match way {
      :back => {
        tab.back()
        at -= 1
      }
      :forward => {
        tab.forward()
        at += 1
      }
      :reload => tab.reload()
      :try_again => tab.click("Try this morning again")
      :next_morning => {
        tab.click("On to Tuesday")
        history.push("/?day=2")
        at += 1
      }
    }

    expect_start_at_top(tab, history[at])
  }
}

test "what would have done it is closed at first, and is the same however the morning went" {
  tab = step_outside()
  if each(false, true) {
    talk(tab, "Miss Wren")
    talk(tab, "Aunt Maud", words: bus)
  }

  read_paper(tab)
  lesson: List<Text> = [
    "11.35 Alfie, who knows about the suitcase: “Good morning, then.”",
    "11.40 Posy: “The suitcase held the manager's bowls.”",
  ]
  expect not tab.is_visible(lesson[0])
  expect read_lesson(tab) == lesson and tab.is_visible(lesson[0])

  tab.click("Try this morning again")
  tab.click("Skip ahead")
  read_paper(tab)
  expect not tab.is_visible(lesson[0])
}

test "doing what would have done it gets two stars, and that paper doesn't offer it" {
  tab = step_outside()
  read_paper(tab)
  expect tab.is_visible("What would have done it")
  follow_lesson(tab)
  expect tab.texts(css(".paper h2")) == ["Bus Late"]
    and not tab.is_visible("What would have done it")
}
