// Orders that are given by the buttons.
import test_tabs { BrowserTab, becomes_true, css, wait }
import ./test_page {
  Stuff, begin_visit, bundle, expect_ledger, finger_at, ledger, listed, look, open_dye_house,
  open_with_white_cloth, pass, pixel_of, press_at, press_button, seen, sixteen_discs, status,
}

with test_tabs

// ## Lining them up

test "on a phone, taps line up a whole job" {
  set_time_limit(8m)
  tab = begin_visit(width: 390, height: 700, has_touch: true)
  tab.tap("New cloth")
  wait(1500ms)
  for label in ["Fold", "Squares", "Clamp", "Clamp the middle", "Dip", "Dip it all"] {
    tab.tap(label)
  }

  for label in ["Unfold", "Air it", "Rinse", "Plan"] { tab.tap(label) }
  wait(25s)
  expect_ledger(tab, 1153, 826, 327)
  expect listed(tab) == sixteen_discs
}

// Folding waits behind a dip here, so the cloth is still flat when Unfold is tapped.
test "taps can line up Unfold behind a folding that's waiting, and behind a remake" {
  set_time_limit(12m)
  tab = begin_visit(width: 667, height: 331, has_touch: true)
  tab.tap("New cloth")
  wait(1500ms)
  for label in [
    "Dip", "Dip a corner", "Air it", "Fold", "Squares", "Clamp", "Clamp the middle", "Dip",
    "Dip it all", "Unfold", "Air it", "Rinse", "Plan",
  ] {
    tab.tap(label)
  }

  wait(34s)
  expect bundle(tab) == "1 layer, 0 clamps" and listed(tab)[9].starts_with("10. Dip all of it")
  expect_ledger(tab, 2092, 1363, 729)
  for label in ["Make it to here, step 10", "Unfold", "Air it", "Rinse"] { tab.tap(label) }
  wait(36s)
  expect bundle(tab) == "1 layer, 0 clamps" and tab.is_disabled("Unfold")
  expect_ledger(tab, 2092, 1320, 772)
}

test "an Unfold that finds nothing to open does nothing, and the next order goes ahead" {
  set_time_limit(4m)
  tab = open_with_white_cloth()
  expect tab.is_disabled("Unfold")
  for label in ["Dip", "Dip a corner", "Unfold", "Air it", "Plan"] { tab.click(label) }
  wait(9s)
  expect_ledger(tab, 960, 960, 0)
  expect listed(tab) == ["1. Dip it 37.3 cm deep for 4.4 s.", "2. Air it for 4.5 s."]
  expect tab.is_disabled("Unfold")
}

test "straight after any order, even while the page is loading, every button takes a press" {
  set_time_limit(4m)
  tab = begin_visit()
  for (tool, order) in [
    ("Dip", "Dip a corner"), ("Dip", "Dip an edge"), ("Dip", "Dip it all"), ("Dip", "Rinse"),
    ("Fold", "Squares"), ("Fold", "Open last fold"), ("Clamp", "Clamp the middle"),
    ("Plan", "Air it"), ("Plan", "New cloth"), ("Plan", "Make it again"),
    ("Plan", "Make it to here, step 1"),
  ] {
    tab.click(tool)
    expect tab.is_disabled("Unfold")
    tab.click(order)
    expect tab.count(css("button:disabled")) == 0
    tab.press("escape")
    wait(300ms)
  }
}

// The opened cloth's top left, top right, bottom right and bottom left.
fn corners(tab: BrowserTab) -> List<Stuff> {
  look(tab)
  found = [seen(tab, 13, 16), seen(tab, 83, 16), seen(tab, 83, 86), seen(tab, 13, 86)]
  pass(tab, 70ms)
  found
}

test "Open last fold moves the next dip on a corner, and Air it and New cloth don't" {
  set_time_limit(6m)
  tab = open_dye_house()
  for label in [
    "New cloth", "Dip", "Dip a corner", "Fold", "Open last fold", "Dip", "Dip a corner", "Air it",
  ] {
    tab.click(label)
  }

  wait(19s)
  expect corners(tab) == [:blue, :white_cloth, :blue, :white_cloth]
  expect_ledger(tab, 1901, 1901, 0)
  for label in ["New cloth", "Dip a corner", "Air it"] { tab.click(label) }
  wait(11s)
  expect corners(tab) == [:white_cloth, :white_cloth, :white_cloth, :blue]
  expect_ledger(tab, 958, 958, 0)
}

// ## Air it

test "the page says that it's airing, and within three seconds a green corner is blue" {
  set_time_limit(4m)
  tab = open_with_white_cloth()
  for label in ["Dip", "Dip a corner", "Air it"] { tab.click(label) }
  expect becomes_true(10s, () => status(tab) == "Airing the cloth.")
  expect ledger(tab).1 > 500
  expect becomes_true(3s, () => status(tab) != "Airing the cloth.")
  expect_ledger(tab, 960, 960, 0)
  look(tab)
  expect seen(tab, 13, 16) == :blue and seen(tab, 83, 86) == :white_cloth

  pass(tab, 70ms)
  for label in ["Plan", "Save sheet"] { tab.click(label) }
  wait(1s)
  expect listed(tab) == ["1. Dip it 37.3 cm deep for 4.4 s.", "2. Air it for 4.5 s."]
  expect tab.downloads() is [sheet] and sheet.text().contains("Air it for 4.5 s.")
}

// ## Stopping the dyer

test "Escape stops an airing and the rinse behind it, and the cloth goes on turning blue" {
  set_time_limit(4m)
  tab = open_with_white_cloth()
  for label in ["Dip", "Dip it all", "Air it", "Rinse", "Plan"] { tab.click(label) }
  expect becomes_true(12s, () => status(tab) == "Airing the cloth.")
  tab.press("escape")
  wait(2500ms)
  expect status(tab) == "The air is turning green to blue." and ledger(tab).1 > 100
  wait(6s)
  expect_ledger(tab, 4180, 4180, 0)
  expect listed(tab)[1..] == ["2. Air it for 4.6 s."]
}

test "the tap that stops Air it puts no block on, and a tap after that does" {
  set_time_limit(4m)
  tab = open_with_white_cloth()
  for label in ["Dip", "Dip it all", "Air it", "Clamp"] { tab.click(label) }
  expect becomes_true(12s, () => status(tab) == "Airing the cloth.")
  wait(800ms)
  expect status(tab) == "Airing the cloth."
  press_at(tab, 48, 51)
  tab.pointer_up()
  wait(6s)
  expect bundle(tab) == "1 layer, 0 clamps"
  expect_ledger(tab, 4180, 4180, 0)
  press_at(tab, 48, 51)
  tab.pointer_up()
  wait(200ms)
  expect bundle(tab) == "1 layer, 1 clamp"
}

fn stays(tab: BrowserTab) -> List<Text> {
  listed(tab).filter(words => words.contains(". Dip") or words.contains(". Rinse"))
}

// In a tall window, the vat's surface is at 126 and its middle is at 25.5.
test "on a phone, a finger that stops a dip may slip 10 px, and past that it takes the cloth" {
  set_time_limit(8m)
  tab = begin_visit(width: 390, height: 700, has_touch: true)
  for label in ["New cloth", "Fold", "Pleats", "Dip", "Dip a corner"] { tab.tap(label) }
  expect becomes_true(20s, () => status(tab) == "The dye is soaking in.")
  wait(2s)
  (column, row) = pixel_of(tab, 25.5, 132)
  slip = each(9.0, 11.0)
  finger_at(tab, 25.5, 132)
  tab.finger_move(css("canvas"), column, row + slip)
  wait(250ms)
  tab.finger_up()
  wait(1s)
  tab.tap("Plan")
  wait(200ms)
  if slip < 10 {
    expect 550 <= ledger(tab).0 <= 580
    expect stays(tab) is [dip] and dip.starts_with("8. Dip it 26.6 cm deep")
  } else {
    expect ledger(tab).0 > 700
  }
}

// ## Recipes

test "All in turn clears the orders in mid-dip, and the piece is aired and hung as it is" {
  set_time_limit(6m)
  tab = open_dye_house()
  for label in ["New cloth", "Dip", "Dip it all", "Air it", "Rinse", "Watch"] { tab.click(label) }
  expect becomes_true(10s, () => status(tab) == "The dye is soaking in.")
  wait(2s)
  tab.click("All in turn")
  expect becomes_true(15s, () => status(tab).starts_with("Snow flowers."))
  press_button(tab, "Take down piece 1")
  tab.click("Plan")
  wait(1s)
  expect ledger(tab) is (1000.., 0, 1000.., 0)
  expect listed(tab) is [dip, airing]
    and dip.starts_with("1. Dip all of it for 2.")
    and airing.starts_with("2. Air it for")
}

test "a chosen recipe isn't an order, and All in turn goes on from it" {
  set_time_limit(8m)
  tab = open_dye_house()
  tab.type("Pattern", "Hemp leaf")
  tab.click("Make it")
  expect becomes_true(5s, () => status(tab) == "Hemp leaf. A white cloth.")
  expect tab.is_disabled("Unfold")
  expect becomes_true(60s, () => not status(tab).starts_with("Hemp leaf."))
  wait(2s)
  expect status(tab).starts_with("The dyer is resting.")
  tab.click("All in turn")
  expect becomes_true(2s, () => status(tab) == "Mountain paths. A white cloth.")
}
