// A person's pieces, from one visit to the next.
import test_tabs { BrowserTab, becomes_true, css, wait }
import ../kept { Kept }
import ../record { Record }
import ../test_files { file_with }
import ./test_page {
  bundle, color, ledger, look, open_dye_house, press_at, press_button, reload, seen, status,
  trouble,
}

with test_tabs

fn kept_file(tab: BrowserTab) -> List<u8> { tab.stored_file("pieces")?.body else panic("no file") }

test "a green bundle is back after a reload, and opens on its sixteen discs" {
  set_time_limit(6m)
  tab = open_dye_house(width: 1010)
  for label in ["New cloth", "Fold", "Squares", "Clamp", "Clamp the middle", "Dip", "Dip it all"] {
    tab.click(label)
  }

  // What's kept is never five seconds behind, even in the middle of a dip.
  expect becomes_true(20s, () => status(tab) == "The dye is soaking in.")
  wait(4500ms)
  expect Kept.read(kept_file(tab)).board is some(piece) and piece.taken() > 0

  wait(12s)
  taken = ledger(tab).0
  reload(tab)
  wait(4s)
  expect bundle(tab) == "16 layers, 1 clamp" and ledger(tab).0 == taken and ledger(tab).1 > 0
  expect status(tab).starts_with("The dyer is resting.") and trouble(tab) == []
  tab.click("Unfold")
  wait(9s)
  look(tab)
  for row in 0..4 {
    for column in 0..4 {
      (x, y) = (F64(18 + 20 * column), F64(21 + 20 * row))
      expect seen(tab, x, y) == :white_cloth
      expect color(tab, x - 8.5, y - 8.5).r < color(tab, x, y).r - 30
    }
  }
}

test "an overdyed sample and the untouched one both hang after a reload, and both come down" {
  set_time_limit(4m)
  tab = open_dye_house()
  press_button(tab, "Take down piece 1")
  wait(1s)
  untouched = ledger(tab)
  for label in ["Dip", "Dip a corner", "New cloth"] { tab.click(label) }
  wait(10s)
  reload(tab)
  press_at(tab, 131, 20)
  tab.pointer_up()
  wait(2s)
  expect ledger(tab) == untouched

  // The board's sample has been hung, so the person's piece is now on the second peg.
  press_at(tab, 131, 20)
  tab.pointer_up()
  wait(300ms)
  expect ledger(tab).0 > untouched.0 + 500 and ledger(tab).3 == untouched.3
}

test "taking a piece down discards an undipped bundle, from the browser too" {
  set_time_limit(4m)
  tab = open_dye_house()
  for label in ["New cloth", "Fold", "Squares", "Clamp", "Clamp the middle"] { tab.click(label) }
  expect becomes_true(10s, () => bundle(tab) == "16 layers, 1 clamp")
  expect tab.count(css(".peg")) == 4 and Kept.read(kept_file(tab)).board is not none
  press_button(tab, "Take down piece 1")
  wait(5s)
  expect tab.count(css(".peg")) == 3 and bundle(tab) == "1 layer, 0 clamps"
  expect Kept.read(kept_file(tab)) is Kept { line: [], board: none, is_damaged: false }
}

test "a tab that's left alone doesn't save over another's piece" {
  set_time_limit(8m)
  (first, second) = (open_dye_house(), open_dye_house())
  for label in ["Dip", "Dip a corner"] { first.click(label) }
  wait(12s)
  mine = ledger(first)
  first.click("New cloth")

  // A piece is kept as hanging as soon as it's hung.
  wait(300ms)
  expect Kept.read(kept_file(first)) is Kept { line: [_], board: none, .. }
  wait(10s)
  first.close()
  expect becomes_true(150s, () => status(second).starts_with("Frost star."))
  reload(second)
  press_button(second, "Take down piece 1")
  wait(300ms)
  expect ledger(second) == mine
}

test "of two tabs that are both used, the last to save replaces the other's pieces" {
  set_time_limit(8m)
  (first, second) = (open_dye_house(), open_dye_house())
  for tab in [first, second] { tab.click("New cloth") }
  for label in ["Dip", "Dip a corner", "New cloth"] { first.click(label) }
  wait(14s)
  expect Kept.read(kept_file(first)) is Kept { line: [_], board: none, .. }

  for label in ["Fold", "Fan"] { second.click(label) }
  expect becomes_true(5s, () => bundle(second) == "16 layers, 0 clamps")
  wait(5s)
  second.close()
  reload(first)
  expect bundle(first) == "16 layers, 0 clamps" and ledger(first) == (0, 0, 0, 0)
  expect Kept.read(kept_file(first)).line.is_empty()

  // The first peg, which would be that piece's, has a sample that was rinsed.
  press_button(first, "Take down piece 1")
  wait(300ms)
  expect ledger(first).3 > 0
}

test "a change is kept though the tab is hidden or loses its GPU just afterward" {
  set_time_limit(4m)
  tab = open_dye_house()
  for label in ["Clamp", "Clamp the middle"] { tab.click(label) }
  wait(200ms)
  expect tab.stored_file("pieces") is none
  if each(true, false) { tab.hide() } else { tab.lose_gpu(missing_for: 1m) }
  wait(4s)
  expect Kept.read(kept_file(tab)).board?.clamps().size == 1
}

test "with storage full, a piece dyes as usual and the page says so, until there's room" {
  set_time_limit(4m)
  tab = open_dye_house()
  tab.set_storage_full(true)
  before = ledger(tab)
  for label in ["Dip", "Dip a corner"] { tab.click(label) }
  wait(16s)
  expect ledger(tab).2 > before.2 + 500
  expect trouble(tab) == ["Your pieces can't be kept in this browser."]
  tab.set_storage_full(false)
  wait(3s)
  expect trouble(tab) == [] and Kept.read(kept_file(tab)).board is not none
}

test "a damaged piece is left out, the page says so, and a new one is kept" {
  set_time_limit(6m)
  tab = open_dye_house(width: 1010)
  for label in ["Clamp", "Clamp the middle"] { tab.click(label) }
  wait(3s)
  file = kept_file(tab)
  var forged = Record.of(Kept.read(file).board else panic("nothing was kept"))
  forged.blue[0] += 1
  damaged = if each(true, false) {
    file_with([:on_board(forged)])
  } else {
    copy file[..file.size / 2]
  }

  tab.store_file("pieces", damaged)
  reload(tab)
  expect bundle(tab) == "1 layer, 0 clamps"
  expect trouble(tab) == ["A kept piece couldn't be read, so it's left out."]

  for label in ["Dip", "Dip a corner"] { tab.click(label) }
  wait(17s)
  taken = ledger(tab).0
  reload(tab)
  expect ledger(tab).0 == taken and trouble(tab) == []
  expect status(tab).starts_with("The dyer is resting.")
}
