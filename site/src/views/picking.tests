// Where the scales are, once a move has been picked.
import test_tabs { BrowserTab, css }
import ../helpers { read_paper, step_outside }

with test_tabs

fn open_paper(address: Str, width: Int, height: Int) -> BrowserTab {
  tab = step_outside(address: address)
  tab.resize(width, height)
  read_paper(tab)
  tab
}

// The browser scrolls by whole pixels.
fn is_in_window(tab: BrowserTab, target: Str, height: Int) -> Bool {
  box = tab.bounding_box(target)
  box.y > -1.0 and box.y + box.height < F64(height) + 1.0
}

test "on a phone, the last move and the first each show with their scales, by touch or by key" {
  set_time_limit(120s)
  tab = open_paper("/?market=7", 375, 667)
  lines = tab.texts(css("#moves button"))
  expect lines.size == 16 and lines[15] == "11.16 Miss Wren because of Aunt Maud and Colonel Brace"
  is_by_touch = each(true, false)
  for (line, heading) in [(lines[15], "Miss Wren, at 11.16"), (lines[0], "Mrs Tubb, at 11.01")] {
    if is_by_touch { tab.tap(line) } else { tab.press_in(line, "enter") }
    expect tab.texts(css(".mind > h3")) == [heading]
    expect is_in_window(tab, css(".mind"), 667)
    expect is_in_window(tab, line, 667) and tab.is_focused(line)
  }
}
