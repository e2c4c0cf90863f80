import test_tabs { css, open_blank_tab, wait }

test "the board shows a blue cloth, which is white where it was clamped" with test_tabs {
  tab = open_blank_tab()
  tab.add_gpu()
  tab.resize(380, 200)
  tab.visit("/")
  wait(50ms)
  dyed = tab.color_at(css("canvas"), 25.0, 60.0)
  clamped = tab.color_at(css("canvas"), 96.0, 100.0)
  expect dyed.b > dyed.r + 40
  expect clamped.r > 200 and clamped.b > 200
}
