import test_tabs { css, open_blank_tab, wait }

test "the page opens on a dyed cloth, with more on the line" with test_tabs {
  tab = open_blank_tab()
  tab.add_gpu()
  tab.resize(380, 200)
  tab.visit("/")
  wait(100ms)
  for (x, y) in [(25.0, 30.0), (216.0, 40.0)] {
    color = tab.color_at(css("canvas"), x, y)
    expect color.b > color.r
  }
}
