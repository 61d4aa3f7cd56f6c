// Where the scales are, once a move has been picked.
import test_tabs { BrowserTab, css }
import ../helpers { read_paper, step_outside }

with test_tabs

fn open_paper(address: Str, width: Int, height: Int) -> BrowserTab {
  tab = step_outside(address: address)
  tab.resize(width, height)
  read_paper(tab)
  tab
}

// The browser scrolls by whole pixels.
fn is_in_window(tab: BrowserTab, target: Str, height: Int) -> Bool {
  box = tab.bounding_box(target)
  box.y > -1.0 and box.y + box.height < F64(height) + 1.0
}

test "on a phone, the last move and the first each show with their scales, by touch or by key" {
  set_time_limit(120s)
  tab = open_paper("/?market=7", 375, 667)
  lines = tab.texts(css("#moves button"))
  expect lines.size == 16 and lines[15] == "11.16 Miss Wren because of Aunt Maud and Colonel Brace"
  is_by_touch = each(true, false)
  for (line, heading) in [(lines[15], "Miss Wren, at 11.16"), (lines[0], "Mrs Tubb, at 11.01")] {
    if is_by_touch { tab.tap(line) } else { tab.press_in(line, "enter") }
    expect tab.texts(css(".mind > h3")) == [heading]
    expect is_in_window(tab, css(".mind"), 667)
    expect is_in_window(tab, line, 667) and tab.is_focused(line)
  }
}

// The lowest windows have room for the scales but not their line, or not even for the scales.
test "whichever line is picked, at either edge of any window, as much shows as there's room for" {
  set_time_limit(4m)
  (width, height) = each((320, 568), (820, 600), (1280, 400), (667, 230), (1024, 170), (568, 170))
  tab = open_paper("/?market=7", width, height)
  lines = tab.texts(css("#moves button"))
  for (at, is_at_top) in [
    (15, true), (0, false), (8, true), (9, true), (7, false), (15, false), (0, true),
  ] {
    line = lines[at]
    tab.hover(line)
    box = tab.bounding_box(line)
    tab.scroll_by(line, 0.0, box.y - if is_at_top { 0.0 } else { F64(height) - box.height })
    tab.click(line)

    scales = tab.bounding_box(css(".mind"))
    expect is_in_window(tab, css(".mind > h3"), height) and tab.is_focused(line)
    if scales.height <= F64(height) { expect is_in_window(tab, css(".scales"), height) }
    if scales.height + box.height <= F64(height) { expect is_in_window(tab, line, height) }
  }
}
