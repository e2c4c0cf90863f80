// The Plan tab and the sheet.
import test_tabs { becomes_true, css, role, wait }
import ../piece { Piece }
import ../recipes
import ../record { Record }
import ../rules/weave { Weave }
import ../sheet { color_in, tags_in }
import ../steps { Step }
import ../test_files { before_plans, file_with }
import ./test_page {
  Stuff, begin_visit, bundle, color, expect_ledger, is_in_view, ledger, listed, look,
  open_dye_house, open_with_white_cloth, pass, press_button, reload, seen, sixteen_discs, status,
  trouble,
}

with test_tabs

test "on a phone, a plan can be read and changed, and the cloth is seen while it's made again" {
  set_time_limit(8m)
  tab = begin_visit(width: 390, height: 700, has_touch: true)
  for label in ["New cloth", "Fold", "Squares", "Clamp", "Clamp the middle"] { tab.tap(label) }
  wait(6s)
  expect bundle(tab) == "16 layers, 1 clamp" and is_in_view(tab, css(".bundle"), 390, 700)
  for label in ["Dip", "Dip it all", "Unfold", "Plan"] { tab.tap(label) }
  wait(19s)
  tab.tap("Rinse")
  wait(6s)
  expect listed(tab) == sixteen_discs and tab.count(css(".plan svg")) == 11

  list = tab.bounding_box(css(".plan"))
  expect not tab.overflows_horizontally(css(".plan")) and is_in_view(tab, css(".plan"), 390, 700)
  for number in 1..=11 {
    row = css(".plan li:nth-child({number})")
    tab.scroll_by(css(".plan"), 0, tab.bounding_box(row).y - list.y)
    box = tab.bounding_box(row)
    expect list.y - 1 <= box.y and box.y + box.height <= list.y + list.height + 1
  }

  tab.type("Seconds for step 8", "5")
  tab.type("Depth for step 8, in cm", "5")
  tab.tap("Make it to here, step 8")
  expect becomes_true(20s, () => status(tab) == "Making it again: step 8 of 8.")
  wait(3s)
  look(tab)
  expect tab.bounding_box(css("canvas")).height > 250 and is_in_view(tab, css("canvas"), 390, 700)
  expect seen(tab, 48, 62) == :block and seen(tab, 35, 72) == :green
  expect seen(tab, 35, 30) == :white_cloth
  pass(tab, 3s)
  expect listed(tab)[..8] == sixteen_discs[..7] + ["8. Dip it 5.0 cm deep for 5.0 s."]
  expect 415 < ledger(tab).0 < 445
}

test "a second folding opens the first, which leaves nothing in the plan" {
  set_time_limit(4m)
  tab = open_dye_house()
  for label in ["New cloth", "Fold", "Squares", "Pleats", "Plan"] { tab.click(label) }
  wait(16s)
  expect bundle(tab) == "8 layers, 0 clamps"
  expect listed(tab) == List.filled_by(7, k => {
    side = if k % 2 == 0 { "over" } else { "under" }
    "{k + 1}. Fold {side} a flap of 10.0 cm, leaving {k + 2} layers."
  })
}

test "a ring and a stick are listed with their sizes, and Unclamp takes both off in one step" {
  set_time_limit(4m)
  tab = open_dye_house()
  for label in [
    "New cloth", "Clamp", "Ring", "Clamp the middle", "Stick", "Clamp the middle", "Plan",
  ] {
    tab.click(label)
  }

  expect becomes_true(5s, () => bundle(tab) == "1 layer, 2 clamps")
  expect listed(tab) == [
    "1. Clamp a ring that fits a circle 60.0 cm wide.",
    "2. Clamp a stick that fits a circle 96.0 cm wide.",
  ]

  for label in ["Dip", "Dip it all", "Unclamp", "Air it", "Plan"] { tab.click(label) }
  wait(13s)
  expect bundle(tab) == "1 layer, 0 clamps" and listed(tab)[3] == "4. Take off 2 blocks."
  expect_ledger(tab, 2573, 2573, 0)
}

test "a bad figure is refused with its reason, and changes are forgotten when another piece comes" {
  set_time_limit(4m)
  tab = open_dye_house()
  tab.click("Plan")
  wait(200ms)
  (sample, dip) = (listed(tab), "Seconds for step 9")
  expect sample[8] == "9. Dip all of it for 6.0 s."
  for typed in ["-1", "121", "abc"] {
    tab.type(dip, typed)
    expect tab.texts(role(:alert)) == ["Seconds have to be a number from 0 to 120."]
  }

  tab.click("Make it again")
  wait(4s)
  expect listed(tab) == sample and tab.is_focused(dip)

  tab.type(dip, "15")
  tab.type("Depth for step 9, in cm", "0")
  expect tab.texts(role(:alert))
    == ["A depth has to be a number from 0.1 to 16.6 cm, which is all of it."]
  tab.click("All of it, step 9")
  for tool in ["Watch", "Plan"] { tab.click(tool) }
  expect tab.texts(role(:alert)) == [] and tab.value(dip) == "15" and listed(tab) == sample

  for _ in 0..2 {
    press_button(tab, "Take down piece 1")
    wait(300ms)
  }

  expect listed(tab) == sample and tab.value(dip) == ""
}

test "the tab says that an older piece has no plan, and the next cloth's plan survives a reload" {
  set_time_limit(4m)
  tab = open_dye_house()
  tab.store_file("pieces", before_plans)
  reload(tab)
  tab.click("Plan")
  wait(200ms)
  expect trouble(tab) == [] and tab.count(css(".peg")) == 4 and bundle(tab) == "16 layers, 1 clamp"
  expect tab.has_text(css(".plan"), "This piece has no plan")
    and not tab.is_visible("Make it again")

  for label in ["New cloth", "Fold", "Pleats", "Open last fold", "Open last fold"] {
    tab.click(label)
  }

  wait(18s)
  reload(tab)
  tab.click("Plan")
  wait(200ms)
  expect bundle(tab) == "6 layers, 0 clamps" and tab.is_visible("Make it again")
  expect listed(tab).size == 5
    and listed(tab)[4] == "5. Fold over a flap of 10.0 cm, leaving 6 layers."
}

test "a piece that's past its 200th step goes on taking dye, and its plan says that it has stopped" {
  set_time_limit(4m)
  var piece = Piece(Weave { across: 4, seed: 1 })
  for _ in 0..100 {
    for step in [recipes.dip_edge(piece.stack.outline, 0, 0.2, 0.1), Step.pause(3)] {
      step.rush(edit piece)
    }
  }

  tab = open_dye_house()
  tab.store_file("pieces", file_with([:on_board(Record.of(piece))]))
  reload(tab)
  tab.click("Plan")
  wait(200ms)
  (full, taken) = (listed(tab), ledger(tab).0)
  expect full.size == 200 and tab.is_visible("Make it again")

  for label in ["Dip", "Dip it all", "Plan"] { tab.click(label) }
  wait(9s)
  expect ledger(tab).0 > taken and listed(tab) == full and not tab.is_visible("Make it again")
  expect tab.has_text(css(".plan"), "This plan has stopped") and tab.count(css(".to-here")) == 200
}

test "a folded piece's sheet has the corner that Unfold then shows, and saving it changes nothing" {
  set_time_limit(4m)
  tab = open_with_white_cloth()
  for label in ["Dip", "Dip a corner"] { tab.click(label) }
  wait(13s)
  for label in ["Fold", "Squares", "Plan"] { tab.click(label) }
  wait(6s)
  before = (listed(tab), ledger(tab), bundle(tab))
  expect before.0[0] == "1. Dip it 37.3 cm deep for 4.4 s." and before.0.size == 8

  // A change that's been typed is only for the next piece.
  tab.type("Seconds for step 1", "99")
  tab.click("Save sheet")
  wait(1s)
  expect (listed(tab), ledger(tab), bundle(tab)) == before
  [file] = tab.downloads() else panic("one file should be saved")
  sheet = file.text()
  expect file.name == "indigo-plan.html" and tags_in(sheet, "svg").size == 8
  expect sheet.contains(tab.texts(css(".ledger"))[0])
  for words in before.0 { expect sheet.replace("</b>", "").contains(words) }

  for label in ["Watch", "Unfold"] { tab.click(label) }
  wait(5s)
  look(tab)
  for (column, row) in [(16, 16), (240, 16), (16, 240), (240, 240)] {
    (x, y) = (8 + F64(column) * 80 / 256, 11 + F64(row) * 80 / 256)
    expect seen(tab, x, y) == (if column + row == 32 { Stuff.blue } else { Stuff.white_cloth })
    expect (color_in(sheet, column, row).2 - color(tab, x, y).b).abs() < 25
  }
}
