// Steps that the page tests share.
import test_tabs { BrowserTab, css, open_tab, wait }

// These are spelled out, and not imported, so that a change to the page's words is noticed.
pub const bus = "It's only a queue for the bus."
pub const bowls = "The suitcase held the manager's bowls."
pub const speak_up = "Would you speak up for the bank?"
pub const announce = "Announce that the bank is sound"

// Every frame paints the whole square, so the tests ask for few of them.
pub fn open_page(address: Str = "/") -> BrowserTab {
  tab = open_tab(address)
  tab.set_frame_rate(4)
  tab
}

// Opens the page, and skips to the moment when the clerk comes out.
pub fn step_outside(address: Str = "/") -> BrowserTab {
  tab = open_page(address: address)
  tab.click("Skip ahead")
  tab
}

pub fn name_button(name: Str) -> Text { css(".roster button", text: name) }

pub fn approach(tab: BrowserTab, name: Str) {
  tab.click(name_button(name))
  tab.click(css("#card button.primary"))
}

// Presses a button that spends a turn, and skips the minutes that follow.
pub fn spend_turn(tab: BrowserTab, button: Str) {
  tab.click(button)
  tab.click("Skip ahead")
}

pub fn talk(tab: BrowserTab, name: Str, words: Str = "Good morning, then.") {
  approach(tab, name)
  spend_turn(tab, "“{words}”")
}

pub fn is_talking(tab: BrowserTab) -> Bool { tab.count(css(".replies")) > 0 }

// Has another word with someone, and thinks better of it.
pub fn back_out(tab: BrowserTab, name: Str) {
  approach(tab, name)
  tab.click("Never mind")
  expect not is_talking(tab)
  expect tab.texts(css("#card h2")) == [name] and tab.is_focused(css("#card"))
}

pub fn read_paper(tab: BrowserTab) {
  if tally(tab)[0] != "Noon" { spend_turn(tab, "Wait until noon") }
  tab.click("Read the evening paper")
  wait(1s)
}

// Opens "What would have done it", and returns its lines.
pub fn read_lesson(tab: BrowserTab) -> List<Text> {
  tab.click("What would have done it")
  tab.texts(css("#lesson li"))
}

// Tries the morning again as the paper says, going by its printed words alone, and reads the next.
pub fn follow_lesson(tab: BrowserTab) {
  lines = read_lesson(tab)
  people = tab.texts(css("#lesson b"))
  tab.click("Try this morning again")
  tab.click("Skip ahead")
  for i, line in lines {
    while not line.starts_with(tally(tab)[0]) { spend_turn(tab, "Wait 5 minutes") }
    approach(tab, people[i])
    spend_turn(tab, line.cut_text(": ").1 else panic("each line ends with the words to say"))
  }

  read_paper(tab)
}

pub fn queue(tab: BrowserTab) -> List<Text> { tab.texts(css("#queue li")) }

// The time, the turns left, how many want their money, and how many the till can pay.
pub fn tally(tab: BrowserTab) -> List<Text> { tab.texts(css(".tally dd")) }

// What the head cashier is whispering, if anything.
pub fn hint(tab: BrowserTab) -> List<Text> {
  tab.texts(css(".counsel")).map(line => line.replace("The head cashier whispers: ", ""))
}

// What the masthead marks as the morning that's showing.
pub fn current_morning(tab: BrowserTab) -> List<Text> { tab.texts(css("nav [aria-current]")) }

// Clicks wherever the pointer is, whatever has come under it.
pub fn click_in_place(tab: BrowserTab) {
  tab.pointer_down()
  tab.pointer_up()
}

// `x` and `y` are in pixels from the target's top left corner.
pub fn click_at(tab: BrowserTab, target: Str, x: F64, y: F64) {
  tab.point_at(target, x, y)
  click_in_place(tab)
}

// Clicks a point of the square, which is drawn 1000 units wide.
pub fn click_square(tab: BrowserTab, x: F64, y: F64) {
  wait(6s)
  scale = tab.bounding_box(css("#square")).width / 1000.0
  click_at(tab, css("#square"), x * scale, y * scale)
}
