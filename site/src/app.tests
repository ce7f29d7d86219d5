import test_tabs { css, open_tab, wait }

test "the page draws a red sky" with test_tabs {
  tab = open_tab("/")
  wait(1s)
  sky = tab.color_at(css("canvas"), 600.0, 5.0)
  expect sky.r > sky.g + 30 and sky.r > sky.b + 30
}
