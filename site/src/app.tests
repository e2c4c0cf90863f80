// These open the page in a browser, and look at the picture and the words.
import shading { vec2 }
import test_tabs { BrowserTab, becomes_true, css, wait }
import ./layout { Layout }
import ./page/test_page { Stuff, begin_visit, bundle, color, expect_ledger, finger_at, finger_to, ledger, listed, look, move_to, open_dye_house, open_with_white_cloth, pass, pixel_of, press_at, seen, sixteen_discs, status }
import ./pose { Pose }
import ./test_folds { corners_to_the_middle, stack_after }

with test_tabs

test "the page opens on a finished piece, a washing line and two tubs" {
  set_time_limit(4m)
  tab = open_dye_house()
  look(tab)
  expect seen(tab, 84, 15) == :blue and seen(tab, 60, 46) == :white_cloth
  expect seen(tab, 6, 50) == :wood and seen(tab, 140, 42) == :wall and seen(tab, 140, 97) == :wood
  expect seen(tab, 120, 75) == :green and seen(tab, 130, 58.3) == :blue
  expect color(tab, 104, 56.6).r < 150 and seen(tab, 115, 56) == :wall  // The froth is at the left.
  expect seen(tab, 165, 75) is :water | :blue
  expect seen(tab, 149, 16.5) == :blue and seen(tab, 176, 20) == :wall
  expect tab.texts(css(".tag")) == ["Indigo vat", "Rinse water"]
  expect ledger(tab).2 > 1000
}

test "left alone, the dyer hangs that piece up and begins a recipe" {
  set_time_limit(4m)
  tab = open_dye_house()
  pass(tab, 5s)
  expect status(tab) == "Snow flowers. Folding the cloth."
  look(tab)
  expect seen(tab, 116, 13) == :blue and seen(tab, 176, 28) != :wall
  expect seen(tab, 48, 51) == :white_cloth and seen(tab, 12, 51) == :wood
  tab.click("All in turn")
  pass(tab, 1s)
  expect status(tab) == "The dyer is resting. Press a piece on the line to take it down."
}

test "what a person chooses while the vat is warming isn't forgotten" {
  set_time_limit(4m)
  tab = begin_visit()
  for label in ["Dip", "Peek inside while dipping"] { tab.click(label) }
  expect tab.is_visible("Warming the vat…")
  wait(300ms)
  expect status(tab)
    == "Drag the cloth into a tub, and hold it there. It hangs from where you grip it."
  tab.click("Dip it all")
  wait(3s)
  expect status(tab) == "The dye is soaking in." and not tab.is_visible("Inside the bundle")
}

test "a corner follows a drag, and the fold stays when it's let go" {
  set_time_limit(4m)
  tab = open_with_white_cloth()
  press_at(tab, 9, 12)
  move_to(tab, 48, 51)
  look(tab)
  expect seen(tab, 18, 21) == :wood and seen(tab, 40, 43) == :white_cloth
  expect ledger(tab) == (0, 0, 0, 0) and tab.is_disabled("Unfold")
  pass(tab, 70ms)
  tab.pointer_up()
  wait(200ms)
  tab.click("Unfold")

  // The flap swings out past its crease before the fold is undone.
  wait(340ms)
  look(tab)
  expect seen(tab, 22, 25) == :white_cloth and tab.is_enabled("Unfold")
  pass(tab, 1s)
  look(tab)
  expect seen(tab, 18, 21) == :white_cloth and tab.is_disabled("Unfold")
}

test "a clamped bundle that's dipped opens on repeated shapes, which turn from green to blue" {
  set_time_limit(4m)
  tab = open_with_white_cloth()
  tab.resize(1010, 372)
  for label in ["Fold", "Squares", "Clamp", "Clamp the middle"] { tab.click(label) }
  pass(tab, 5500ms)
  expect bundle(tab) == "16 layers, 1 clamp"
  look(tab)
  expect seen(tab, 48, 62) == :block and seen(tab, 68, 71) == :white_cloth

  pass(tab, 70ms)
  for label in ["Dip", "Dip it all", "Unfold"] { tab.click(label) }
  wait(6s)
  expect status(tab) == "The dye is soaking in." and tab.is_visible("Inside the bundle")
  look(tab)
  expect seen(tab, 11, 14) == :green and seen(tab, 18, 21) == :white_cloth

  pass(tab, 6s)
  expect status(tab) == "The air is turning green to blue." and bundle(tab) == "1 layer, 0 clamps"
  expect ledger(tab).1 > 0
  wait(6s)
  look(tab)
  for row in 0..4 {
    for column in 0..4 {
      expect seen(tab, F64(18 + 20 * column), F64(21 + 20 * row)) == :white_cloth
    }
  }

  // The first square was on the outside of the bundle, and the one below it was well inside.
  expect seen(tab, 11.5, 14.5) == :blue and color(tab, 11.5, 34.5).r > color(tab, 11.5, 14.5).r + 40
  expect ledger(tab) is (_, 0, 100.., 0)
}

test "a cloth that's dragged to the vat is dyed up to the surface, and then clouds the rinse" {
  set_time_limit(4m)
  tab = open_with_white_cloth()
  tab.click("Dip")
  tab.click("Peek inside while dipping")
  press_at(tab, 9, 12)
  move_to(tab, 120, 10)
  wait(1500ms)
  move_to(tab, 120, 37)
  wait(2s)
  look(tab)
  expect color(tab, 120, 37.6).r > color(tab, 120, 37.6).b + 50  // This is the peg that holds it.
  expect seen(tab, 120, 48) == :white_cloth and seen(tab, 120, 63) == :green
  expect color(tab, 120, 63).g > color(tab, 120, 85).g + 25
  expect seen(tab, 48, 51) == :wood and not tab.is_visible("Inside the bundle")

  pass(tab, 70ms)
  tab.pointer_up()
  wait(6s)
  look(tab)
  expect seen(tab, 80, 83) == :blue
  expect [seen(tab, 16, 19), seen(tab, 80, 19), seen(tab, 16, 83)]
    == List.filled(3, Stuff.white_cloth)

  (clear, taken) = (color(tab, 151, 90), ledger(tab).0)
  pass(tab, 70ms)
  tab.click("Rinse")
  wait(4500ms)
  expect status(tab) == "The rinse takes off what hasn't held."
  look(tab)
  expect color(tab, 151, 90).r < clear.r - 10
  expect ledger(tab).3 > 0 and ledger(tab).0 == taken
}

test "a dipped corner drips, and shows when it's folded over but not when it's tucked under" {
  set_time_limit(4m)
  tab = open_with_white_cloth()
  press_at(tab, 87, 12)
  move_to(tab, 120, 10)
  wait(1500ms)
  move_to(tab, 120, 37)
  wait(2s)
  move_to(tab, 120, 2)
  wait(700ms)
  look(tab)
  expect List
    .filled_by(3 * 36, k => color(tab, 119.4 + F64(k % 3) * 0.6, 37 + F64(k / 3) * 0.4))
    .any(it => it.r < 140)

  pass(tab, 70ms)
  tab.pointer_up()
  wait(6s)
  press_at(tab, 9, 90)
  move_to(tab, 48, 51)
  look(tab)
  expect seen(tab, 42, 55) == :blue and seen(tab, 60, 30) == :white_cloth

  pass(tab, 70ms)
  move_to(tab, 9, 90)
  tab.pointer_up()
  tab.key_down("shift")
  press_at(tab, 9, 90)
  move_to(tab, 48, 51)
  look(tab)
  expect seen(tab, 42, 55) == :white_cloth and seen(tab, 14, 85) == :wood
}

test "a piece comes down from the line, and is still there after the GPU is lost" {
  set_time_limit(4m)
  tab = open_with_white_cloth()
  press_at(tab, 176, 20)
  tab.pointer_up()
  wait(2s)
  before = ledger(tab)
  tab.lose_gpu(missing_for: 3s)
  wait(2500ms)
  expect tab.is_visible("This page needs WebGPU.")
  wait(3s)
  look(tab)
  expect seen(tab, 28, 31) == :blue and seen(tab, 48, 51) == :white_cloth
  expect ledger(tab) == before and before.2 > 0 and not tab.is_visible("This page needs WebGPU.")
}

test "each block leaves white the shape that it was drawn as" {
  set_time_limit(4m)
  tab = open_with_white_cloth()
  tab.click("Clamp")
  for (shape, x, y) in [("Ring", 28.0, 31.0), ("Triangle", 66.0, 31.0), ("Petal", 28.0, 71.0)] {
    tab.click(shape)
    press_at(tab, x, y)
    move_to(tab, x + 17, y)
    tab.pointer_up()
  }

  // These are in the ring's band, the triangle's tip and a back corner, and the petal's end. The
  // rest are in the ring's hole, behind the triangle and beside its tip, and beside the petal.
  held = [(28.0, 44.3), (77.0, 31.0), (60.0, 41.0), (39.0, 71.0)]
  free = [(28.0, 31.0), (54.5, 31.0), (73.0, 41.0), (28.0, 60.0)]
  look(tab)
  for (x, y) in held { expect seen(tab, x, y) == :block }
  for (x, y) in free { expect seen(tab, x, y) == :white_cloth }

  pass(tab, 70ms)
  for label in ["Dip", "Dip it all"] { tab.click(label) }
  wait(5s)
  look(tab)
  expect tab.is_visible("Inside the bundle")
  for (x, y) in held { expect seen(tab, x, y) == :white_cloth }
  for (x, y) in free { expect seen(tab, x, y) == :green }
}

test "on a phone, Tuck under sends a dragged flap below, and Shift gives the opposite" {
  set_time_limit(4m)
  tab = begin_visit(width: 390, height: 700, has_touch: true)
  for label in ["New cloth", "Dip", "Dip a corner", "Fold"] { tab.tap(label) }
  wait(15s)
  expect status(tab).contains("Tuck under") and not tab.is_checked("Tuck under")

  // The dyed corner is at the top left, so it shows at the top right if its flap is on top.
  for (is_on, is_shifted, corner) in [
    (true, false, Stuff.white_cloth),
    (true, true, Stuff.blue),
    (false, true, Stuff.white_cloth),
    (false, false, Stuff.blue),
  ] {
    if tab.is_checked("Tuck under") != is_on { tab.tap("Tuck under") }
    if is_shifted {
      // A test's finger doesn't carry the keys that are held, so this drag is the mouse's.
      tab.key_down("shift")
      press_at(tab, 9, 73)
      move_to(tab, 88, 73)
      tab.pointer_up()
      tab.key_up("shift")
    } else {
      finger_at(tab, 9, 73)
      finger_to(tab, 88, 73)
      tab.finger_up()
    }

    wait(1s)
    look(tab)
    expect seen(tab, 64, 37) == corner and seen(tab, 20, 73) == :wood
    pass(tab, 70ms)
    tab.tap("Unfold")
    wait(2s)
  }
}

test "two flaps that lie side by side read as two layers" {
  set_time_limit(4m)
  tab = open_with_white_cloth()
  tab.resize(1010, 372)
  for (x, y) in [(9.0, 12.0), (87.0, 90.0)] {
    press_at(tab, x, y)
    move_to(tab, x * 0.3 + 48 * 0.7, y * 0.3 + 51 * 0.7)
    tab.pointer_up()
    wait(200ms)
    expect bundle(tab) == "2 layers, 0 clamps"
  }
}

test "rounds of corners read 2, 4 and 8 layers, and the page says why the fourth can't be ended" {
  set_time_limit(4m)
  tab = open_with_white_cloth()
  tab.resize(1010, 372)

  // This follows the bundle, to know where the board shows its corners.
  var stack = stack_after([]), readings = List<Text>()
  for k, line in corners_to_the_middle(4) {
    pose = Pose.on_board(Layout(1.9), stack.outline)
    (corner, middle) = (pose.to_room(line.at * 2 - 0.5), pose.to_room(vec2(0.5, 0.5)))
    press_at(tab, F64(corner.x), F64(corner.y))
    move_to(tab, F64(middle.x), F64(middle.y))
    wait(200ms)
    expect (status(tab) == "The bundle won't take that fold.") == (k == 15)
    tab.pointer_up()
    wait(2s)
    if k % 4 == 3 { readings.push(bundle(tab)) }
    if stack.folded(line, :up) is some(next) { stack = next }
  }

  expect readings == [2, 4, 8, 16].map(layers => "{layers} layers, 0 clamps")
  expect status(tab).starts_with("The dyer is resting.")
}

// ## Air it

test "on a phone, taps line up a whole job" {
  set_time_limit(8m)
  tab = begin_visit(width: 390, height: 700, has_touch: true)
  tab.tap("New cloth")
  wait(1500ms)
  for label in ["Fold", "Squares", "Clamp", "Clamp the middle", "Dip", "Dip it all"] {
    tab.tap(label)
  }

  for label in ["Unfold", "Air it", "Rinse", "Plan"] { tab.tap(label) }
  wait(25s)
  expect_ledger(tab, 1153, 826, 327)
  expect listed(tab) == sixteen_discs
}

test "the page says that it's airing, and within three seconds a green corner is blue" {
  set_time_limit(4m)
  tab = open_with_white_cloth()
  for label in ["Dip", "Dip a corner", "Air it"] { tab.click(label) }
  expect becomes_true(10s, () => status(tab) == "Airing the cloth.")
  expect ledger(tab).1 > 500
  expect becomes_true(3s, () => status(tab) != "Airing the cloth.")
  expect_ledger(tab, 960, 960, 0)
  look(tab)
  expect seen(tab, 13, 16) == :blue and seen(tab, 83, 86) == :white_cloth

  pass(tab, 70ms)
  for label in ["Plan", "Save sheet"] { tab.click(label) }
  wait(1s)
  expect listed(tab) == ["1. Dip it 37.3 cm deep for 4.4 s.", "2. Air it for 4.5 s."]
  expect tab.downloads() is [sheet] and sheet.text().contains("Air it for 4.5 s.")
}

test "Escape stops an airing and the rinse behind it, and the cloth goes on turning blue" {
  set_time_limit(4m)
  tab = open_with_white_cloth()
  for label in ["Dip", "Dip it all", "Air it", "Rinse", "Plan"] { tab.click(label) }
  expect becomes_true(12s, () => status(tab) == "Airing the cloth.")
  tab.press("escape")
  wait(2500ms)
  expect status(tab) == "The air is turning green to blue." and ledger(tab).1 > 100
  wait(6s)
  expect_ledger(tab, 4180, 4180, 0)
  expect listed(tab)[1..] == ["2. Air it for 4.6 s."]
}

// ## Stopping the dyer

fn stays(tab: BrowserTab) -> List<Text> {
  listed(tab).filter(words => words.contains(". Dip") or words.contains(". Rinse"))
}

// In a tall window, the vat's surface is at 126 and its middle is at 25.5.
test "on a phone, a finger that stops a dip may slip 10 px, and past that it takes the cloth" {
  set_time_limit(8m)
  tab = begin_visit(width: 390, height: 700, has_touch: true)
  for label in ["New cloth", "Fold", "Pleats", "Dip", "Dip a corner"] { tab.tap(label) }
  expect becomes_true(20s, () => status(tab) == "The dye is soaking in.")
  wait(2s)
  (column, row) = pixel_of(tab, 25.5, 132)
  slip = each(9.0, 11.0)
  finger_at(tab, 25.5, 132)
  tab.finger_move(css("canvas"), column, row + slip)
  wait(250ms)
  tab.finger_up()
  wait(1s)
  tab.tap("Plan")
  wait(200ms)
  if slip < 10 {
    expect 550 <= ledger(tab).0 <= 580
    expect stays(tab) is [dip] and dip.starts_with("8. Dip it 26.6 cm deep")
  } else {
    expect ledger(tab).0 > 700
  }
}

test "the tap that stops Air it puts no block on, and a tap after that does" {
  set_time_limit(4m)
  tab = open_with_white_cloth()
  for label in ["Dip", "Dip it all", "Air it", "Clamp"] { tab.click(label) }
  expect becomes_true(12s, () => status(tab) == "Airing the cloth.")
  wait(800ms)
  expect status(tab) == "Airing the cloth."
  press_at(tab, 48, 51)
  tab.pointer_up()
  wait(6s)
  expect bundle(tab) == "1 layer, 0 clamps"
  expect_ledger(tab, 4180, 4180, 0)
  press_at(tab, 48, 51)
  tab.pointer_up()
  wait(200ms)
  expect bundle(tab) == "1 layer, 1 clamp"
}

// ## Lining up Unfold

// Folding waits behind a dip here, so the cloth is still flat when Unfold is tapped.
test "taps can line up Unfold behind a folding that's waiting, and behind a remake" {
  set_time_limit(12m)
  tab = begin_visit(width: 667, height: 331, has_touch: true)
  tab.tap("New cloth")
  wait(1500ms)
  for label in [
    "Dip", "Dip a corner", "Air it", "Fold", "Squares", "Clamp", "Clamp the middle", "Dip",
    "Dip it all", "Unfold", "Air it", "Rinse", "Plan",
  ] {
    tab.tap(label)
  }

  wait(34s)
  expect bundle(tab) == "1 layer, 0 clamps" and listed(tab)[9].starts_with("10. Dip all of it")
  expect_ledger(tab, 2092, 1363, 729)
  for label in ["Make it to here, step 10", "Unfold", "Air it", "Rinse"] { tab.tap(label) }
  wait(36s)
  expect bundle(tab) == "1 layer, 0 clamps" and tab.is_disabled("Unfold")
  expect_ledger(tab, 2092, 1320, 772)
}

test "an Unfold that finds nothing to open does nothing, and the next order goes ahead" {
  set_time_limit(4m)
  tab = open_with_white_cloth()
  expect tab.is_disabled("Unfold")
  for label in ["Dip", "Dip a corner", "Unfold", "Air it", "Plan"] { tab.click(label) }
  wait(9s)
  expect_ledger(tab, 960, 960, 0)
  expect listed(tab) == ["1. Dip it 37.3 cm deep for 4.4 s.", "2. Air it for 4.5 s."]
  expect tab.is_disabled("Unfold")
}

test "straight after any order, even while the page is loading, every button takes a press" {
  set_time_limit(4m)
  tab = begin_visit()
  for (tool, order) in [
    ("Dip", "Dip a corner"), ("Dip", "Dip an edge"), ("Dip", "Dip it all"), ("Dip", "Rinse"),
    ("Fold", "Squares"), ("Fold", "Open last fold"), ("Clamp", "Clamp the middle"),
    ("Plan", "Air it"), ("Plan", "New cloth"), ("Plan", "Make it again"),
    ("Plan", "Make it to here, step 1"),
  ] {
    tab.click(tool)
    expect tab.is_disabled("Unfold")
    tab.click(order)
    expect tab.count(css("button:disabled")) == 0
    tab.press("escape")
    wait(300ms)
  }
}

// ## Small screens

test "on a phone that's held sideways, a finger folds a corner over and dips the bundle" {
  set_time_limit(4m)
  tab = begin_visit(width: 667, height: 331, has_touch: true)
  for label in ["New cloth", "Fold"] { tab.tap(label) }
  wait(1500ms)
  for (from, to) in [((9.0, 12.0), (48.0, 51.0)), ((86.0, 89.0), (120.0, 60.0))] {
    finger_at(tab, from.0, from.1)
    finger_to(tab, to.0, to.1)
    wait(2s)
    tab.finger_up()
    wait(1500ms)
  }

  expect bundle(tab) == "2 layers, 0 clamps" and ledger(tab).0 > 1000
  look(tab)
  expect seen(tab, 18, 21) == :wood and seen(tab, 60, 60) is :green | :blue
}
