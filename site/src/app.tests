import test_tabs { css, open_tab, wait }

test "the square is drawn" with test_tabs {
  tab = open_tab("/")
  wait(100ms)
  sky = tab.color_at(css("#square"), 500.0, 3.0)
  expect sky.b > sky.r and sky.a == 255
}
