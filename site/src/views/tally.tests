import test_tabs { becomes_true, css }
import ../helpers { open_page, step_outside, tally }

with test_tabs

test "the count turns red only once it's more than the till can pay" {
  tab = open_page()
  expect becomes_true(20s, () => tally(tab)[2] == "3")
  expect tab.count(css(".too-many")) == 0
  expect becomes_true(20s, () => tally(tab)[2] == "4")
  expect tab.count(css(".too-many")) == 1
}

test "the tally isn't cut off on the narrowest phone" {
  tab = step_outside()
  tab.resize(320, 568)
  expect not tab.overflows_horizontally(css(".tally"))
}
