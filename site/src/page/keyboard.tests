// Working the page with nothing but a keyboard.
import test_tabs { BrowserTab, becomes_true, css, wait }
import ./test_page {
  bundle, expect_ledger, ledger, listed, open_dye_house, press_button, sixteen_discs, status,
}

with test_tabs

// Goes on to a control as a person would, with nothing but the Tab key.
fn tab_to(tab: BrowserTab, target: Str, key: Str = "tab") {
  for _ in 0..40 {
    if tab.is_focused(target) { return }
    tab.press(key)
  }

  panic("the keyboard can't reach {target}")
}

fn reach_and_press(tab: BrowserTab, target: Str, key: Str = "tab") {
  tab_to(tab, target, key: key)
  tab.press("enter")
}

fn clamp_and_dip_by_keyboard(tab: BrowserTab) {
  for (tool, button) in [
    ("Watch", "Squares"), ("Fold", "Clamp the middle"), ("Clamp", "Dip it all"),
  ] {
    tab_to(tab, tool, key: "shift+tab")
    tab.press("right")
    reach_and_press(tab, button)
  }
}

test "a keyboard can unclamp a flat cloth, stop the dyer and take a piece from the line" {
  set_time_limit(4m)
  tab = open_dye_house(width: 1010)
  sample = ledger(tab)
  press_button(tab, "New cloth")
  tab.click("Clamp")
  press_button(tab, "Clamp the middle")
  wait(2500ms)
  expect bundle(tab) == "1 layer, 1 clamp"
  press_button(tab, "Unclamp")
  wait(300ms)
  expect bundle(tab) == "1 layer, 0 clamps" and tab.is_disabled("Unfold")

  for _ in 0..3 { press_button(tab, "Rinse") }
  wait(300ms)
  expect status(tab) == "Carrying it to the rinse."
  tab.press("escape")
  wait(2s)
  expect status(tab).starts_with("Press the cloth to clamp it") and ledger(tab).0 == 0

  expect tab.count(css(".peg")) == 4
  press_button(tab, "Take down piece 1")
  wait(300ms)
  expect ledger(tab) == sample and tab.count(css(".peg")) == 3
}

test "a keyboard can line up a whole job" {
  set_time_limit(8m)
  tab = open_dye_house()
  reach_and_press(tab, "New cloth")
  wait(1500ms)
  clamp_and_dip_by_keyboard(tab)
  for label in ["Unfold", "Air it", "Rinse"] { reach_and_press(tab, label) }
  tab_to(tab, "Dip", key: "shift+tab")
  tab.press("right")
  wait(25s)
  expect_ledger(tab, 1153, 826, 327)
  expect listed(tab) == sixteen_discs
}

test "a keyboard can change a plan, make it again, and stop it partway through the dip" {
  set_time_limit(8m)
  tab = open_dye_house()
  reach_and_press(tab, "New cloth")
  clamp_and_dip_by_keyboard(tab)
  tab_to(tab, "Dip", key: "shift+tab")
  tab.press("right")
  wait(14s)
  expect listed(tab)[..8] == sixteen_discs[..8]
  tab_to(tab, "Seconds for step 8")
  for key in ["1", "5"] { tab.press(key) }
  reach_and_press(tab, "Make it again", key: "shift+tab")
  expect becomes_true(30s, () => status(tab).starts_with("Making it again: step 8 of"))
  wait(8s)
  tab.press("escape")
  wait(500ms)
  expect listed(tab)[7].starts_with("8. Dip all of it for 7.") and listed(tab).size == 8
  expect status(tab).starts_with("These are this piece's steps.")

  reach_and_press(tab, "Make it to here, step 7")
  expect becomes_true(30s, () => ledger(tab).0 == 0 and listed(tab).size == 7)
  wait(1s)
  expect bundle(tab) == "16 layers, 1 clamp" and listed(tab) == sixteen_discs[..7]
}
