import test_tabs { css, open_blank_tab, wait }

test "the dyer folds a white cloth, and clamps wooden blocks on it" with test_tabs {
  tab = open_blank_tab()
  tab.add_gpu()
  tab.resize(380, 200)
  tab.visit("/")
  wait(50ms)
  expect tab.color_at(css("canvas"), 160.0, 160.0).b > 190
  tab.set_gpu_drawing(false)
  wait(4500ms)
  tab.set_gpu_drawing(true)
  wait(34ms)
  expect tab.color_at(css("canvas"), 160.0, 160.0).b < 90
  block = tab.color_at(css("canvas"), 142.0, 126.0)
  expect block.r > 190 and block.b < 130
}
