// The page as it opens, and as it goes on by itself. Its other tests are in page/, by subject.
import test_tabs { css, wait }
import ./page/test_page {
  begin_visit, color, ledger, look, open_dye_house, open_with_white_cloth, pass, press_at, seen,
  status,
}

with test_tabs

test "the page opens on a finished piece, a washing line and two tubs" {
  set_time_limit(4m)
  tab = open_dye_house()
  look(tab)
  expect seen(tab, 84, 15) == :blue and seen(tab, 60, 46) == :white_cloth
  expect seen(tab, 6, 50) == :wood and seen(tab, 140, 42) == :wall and seen(tab, 140, 97) == :wood
  expect seen(tab, 120, 75) == :green and seen(tab, 130, 58.3) == :blue
  expect color(tab, 104, 56.6).r < 150 and seen(tab, 115, 56) == :wall  // The froth is at the left.
  expect seen(tab, 165, 75) is :water | :blue
  expect seen(tab, 149, 16.5) == :blue and seen(tab, 176, 20) == :wall
  expect tab.texts(css(".tag")) == ["Indigo vat", "Rinse water"]
  expect ledger(tab).2 > 1000
}

test "left alone, the dyer hangs that piece up and begins a recipe" {
  set_time_limit(4m)
  tab = open_dye_house()
  pass(tab, 5s)
  expect status(tab) == "Snow flowers. Folding the cloth."
  look(tab)
  expect seen(tab, 116, 13) == :blue and seen(tab, 176, 28) != :wall
  expect seen(tab, 48, 51) == :white_cloth and seen(tab, 12, 51) == :wood
  tab.click("All in turn")
  pass(tab, 1s)
  expect status(tab) == "The dyer is resting. Press a piece on the line to take it down."
}

test "what a person chooses while the vat is warming isn't forgotten" {
  set_time_limit(4m)
  tab = begin_visit()
  for label in ["Dip", "Peek inside while dipping"] { tab.click(label) }
  expect tab.is_visible("Warming the vat…")
  wait(300ms)
  expect status(tab)
    == "Drag the cloth into a tub, and hold it there. It hangs from where you grip it."
  tab.click("Dip it all")
  wait(3s)
  expect status(tab) == "The dye is soaking in." and not tab.is_visible("Inside the bundle")
}

test "a piece comes down from the line, and is still there after the GPU is lost" {
  set_time_limit(4m)
  tab = open_with_white_cloth()
  press_at(tab, 176, 20)
  tab.pointer_up()
  wait(2s)
  before = ledger(tab)
  tab.lose_gpu(missing_for: 3s)
  wait(2500ms)
  expect tab.is_visible("This page needs WebGPU.")
  wait(3s)
  look(tab)
  expect seen(tab, 28, 31) == :blue and seen(tab, 48, 51) == :white_cloth
  expect ledger(tab) == before and before.2 > 0 and not tab.is_visible("This page needs WebGPU.")
}
