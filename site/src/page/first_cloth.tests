// The example in README.md, followed button by button, with the figures that it shows.
import test_tabs { wait }
import ../test_numbers { expect_about }
import ./test_page {
  bundle, expect_ledger, ledger, listed, look, open_dye_house, pass, press_button, seen,
}

with test_tabs

test "a newcomer's first cloth has sixteen discs, and the ledger that README.md shows" {
  set_time_limit(8m)
  tab = open_dye_house()
  tab.click("New cloth")
  wait(2s)
  expect ledger(tab) == (0, 0, 0, 0)

  for label in ["Fold", "Squares"] { tab.click(label) }
  wait(5s)
  expect bundle(tab) == "16 layers, 0 clamps"

  for label in ["Clamp", "Clamp the middle"] { tab.click(label) }
  wait(2s)
  expect bundle(tab) == "16 layers, 1 clamp"

  // The dip is over in nine seconds.
  for label in ["Dip", "Dip it all"] { tab.click(label) }
  wait(9s + 10s)
  (taken, green, blue, rinsed) = ledger(tab)
  expect_about(taken, 1151)
  expect_about(green, 641)
  expect_about(blue, 510)
  expect rinsed == 0

  for label in ["Unfold", "Air it"] { tab.click(label) }
  wait(7s)
  expect_ledger(tab, 1151, 1151, 0)
  look(tab)
  for k in 0..16 {
    expect seen(tab, F64(18 + k % 4 * 20), F64(21 + k / 4 * 20)) == :white_cloth
  }

  expect seen(tab, 11.5, 14.5) == :blue

  pass(tab, 70ms)
  tab.click("Rinse")
  wait(7s)
  expect_ledger(tab, 1151, 908, 243)

  tab.click("Plan")
  wait(200ms)
  plan = listed(tab)
  expect plan.size == 12 and plan[7] == "8. Dip all of it for 5.6 s."
  tab.click("New cloth")
  wait(2s)
  press_button(tab, "Take down piece 1")
  wait(300ms)
  expect listed(tab) == plan
}
