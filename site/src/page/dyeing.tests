// Folding, clamping and dipping, and what the picture shows of them.
import shading { vec2 }
import test_tabs { wait }
import ../layout { Layout }
import ../pose { Pose }
import ../test_folds { corners_to_the_middle, stack_after }
import ./test_page {
  Stuff, begin_visit, bundle, color, finger_at, finger_to, ledger, look, move_to,
  open_with_white_cloth, pass, press_at, seen, status,
}

with test_tabs

// ## Folding

test "a corner follows a drag, and the fold stays when it's let go" {
  set_time_limit(4m)
  tab = open_with_white_cloth()
  press_at(tab, 9, 12)
  move_to(tab, 48, 51)
  look(tab)
  expect seen(tab, 18, 21) == :wood and seen(tab, 40, 43) == :white_cloth
  expect ledger(tab) == (0, 0, 0, 0) and tab.is_disabled("Unfold")
  pass(tab, 70ms)
  tab.pointer_up()
  wait(200ms)
  tab.click("Unfold")

  // The flap swings out past its crease before the fold is undone.
  wait(340ms)
  look(tab)
  expect seen(tab, 22, 25) == :white_cloth and tab.is_enabled("Unfold")
  pass(tab, 1s)
  look(tab)
  expect seen(tab, 18, 21) == :white_cloth and tab.is_disabled("Unfold")
}

test "two flaps that lie side by side read as two layers" {
  set_time_limit(4m)
  tab = open_with_white_cloth()
  tab.resize(1010, 372)
  for (x, y) in [(9.0, 12.0), (87.0, 90.0)] {
    press_at(tab, x, y)
    move_to(tab, x * 0.3 + 48 * 0.7, y * 0.3 + 51 * 0.7)
    tab.pointer_up()
    wait(200ms)
    expect bundle(tab) == "2 layers, 0 clamps"
  }
}

test "rounds of corners read 2, 4 and 8 layers, and the page says why the fourth can't be ended" {
  set_time_limit(4m)
  tab = open_with_white_cloth()
  tab.resize(1010, 372)

  // This follows the bundle, to know where the board shows its corners.
  var stack = stack_after([]), readings = List<Text>()
  for k, line in corners_to_the_middle(4) {
    pose = Pose.on_board(Layout(1.9), stack.outline)
    (corner, middle) = (pose.to_room(line.at * 2 - 0.5), pose.to_room(vec2(0.5, 0.5)))
    press_at(tab, F64(corner.x), F64(corner.y))
    move_to(tab, F64(middle.x), F64(middle.y))
    wait(200ms)
    expect (status(tab) == "The bundle won't take that fold.") == (k == 15)
    tab.pointer_up()
    wait(2s)
    if k % 4 == 3 { readings.push(bundle(tab)) }
    if stack.folded(line, :up) is some(next) { stack = next }
  }

  expect readings == [2, 4, 8, 16].map(layers => "{layers} layers, 0 clamps")
  expect status(tab).starts_with("The dyer is resting.")
}

test "on a phone, Tuck under sends a dragged flap below, and Shift gives the opposite" {
  set_time_limit(4m)
  tab = begin_visit(width: 390, height: 700, has_touch: true)
  for label in ["New cloth", "Dip", "Dip a corner", "Fold"] { tab.tap(label) }
  wait(15s)
  expect status(tab).contains("Tuck under") and not tab.is_checked("Tuck under")

  // The dyed corner is at the top left, so it shows at the top right if its flap is on top.
  for (is_on, is_shifted, corner) in [
    (true, false, Stuff.white_cloth),
    (true, true, Stuff.blue),
    (false, true, Stuff.white_cloth),
    (false, false, Stuff.blue),
  ] {
    if tab.is_checked("Tuck under") != is_on { tab.tap("Tuck under") }
    if is_shifted {
      // A test's finger doesn't carry the keys that are held, so this drag is the mouse's.
      tab.key_down("shift")
      press_at(tab, 9, 73)
      move_to(tab, 88, 73)
      tab.pointer_up()
      tab.key_up("shift")
    } else {
      finger_at(tab, 9, 73)
      finger_to(tab, 88, 73)
      tab.finger_up()
    }

    wait(1s)
    look(tab)
    expect seen(tab, 64, 37) == corner and seen(tab, 20, 73) == :wood
    pass(tab, 70ms)
    tab.tap("Unfold")
    wait(2s)
  }
}

// ## Clamping

test "each block leaves white the shape that it was drawn as" {
  set_time_limit(4m)
  tab = open_with_white_cloth()
  tab.click("Clamp")
  for (shape, x, y) in [("Ring", 28.0, 31.0), ("Triangle", 66.0, 31.0), ("Petal", 28.0, 71.0)] {
    tab.click(shape)
    press_at(tab, x, y)
    move_to(tab, x + 17, y)
    tab.pointer_up()
  }

  // These are in the ring's band, the triangle's tip and a back corner, and the petal's end. The
  // rest are in the ring's hole, behind the triangle and beside its tip, and beside the petal.
  held = [(28.0, 44.3), (77.0, 31.0), (60.0, 41.0), (39.0, 71.0)]
  free = [(28.0, 31.0), (54.5, 31.0), (73.0, 41.0), (28.0, 60.0)]
  look(tab)
  for (x, y) in held { expect seen(tab, x, y) == :block }
  for (x, y) in free { expect seen(tab, x, y) == :white_cloth }

  pass(tab, 70ms)
  for label in ["Dip", "Dip it all"] { tab.click(label) }
  wait(5s)
  look(tab)
  expect tab.is_visible("Inside the bundle")
  for (x, y) in held { expect seen(tab, x, y) == :white_cloth }
  for (x, y) in free { expect seen(tab, x, y) == :green }
}

test "a clamped bundle that's dipped opens on repeated shapes, which turn from green to blue" {
  set_time_limit(4m)
  tab = open_with_white_cloth()
  tab.resize(1010, 372)
  for label in ["Fold", "Squares", "Clamp", "Clamp the middle"] { tab.click(label) }
  pass(tab, 5500ms)
  expect bundle(tab) == "16 layers, 1 clamp"
  look(tab)
  expect seen(tab, 48, 62) == :block and seen(tab, 68, 71) == :white_cloth

  pass(tab, 70ms)
  for label in ["Dip", "Dip it all", "Unfold"] { tab.click(label) }
  wait(6s)
  expect status(tab) == "The dye is soaking in." and tab.is_visible("Inside the bundle")
  look(tab)
  expect seen(tab, 11, 14) == :green and seen(tab, 18, 21) == :white_cloth

  pass(tab, 6s)
  expect status(tab) == "The air is turning green to blue." and bundle(tab) == "1 layer, 0 clamps"
  expect ledger(tab).1 > 0
  wait(6s)
  look(tab)
  for row in 0..4 {
    for column in 0..4 {
      expect seen(tab, F64(18 + 20 * column), F64(21 + 20 * row)) == :white_cloth
    }
  }

  // The first square was on the outside of the bundle, and the one below it was well inside.
  expect seen(tab, 11.5, 14.5) == :blue and color(tab, 11.5, 34.5).r > color(tab, 11.5, 14.5).r + 40
  expect ledger(tab) is (_, 0, 100.., 0)
}

// ## Dipping

test "a cloth that's dragged to the vat is dyed up to the surface, and then clouds the rinse" {
  set_time_limit(4m)
  tab = open_with_white_cloth()
  tab.click("Dip")
  tab.click("Peek inside while dipping")
  press_at(tab, 9, 12)
  move_to(tab, 120, 10)
  wait(1500ms)
  move_to(tab, 120, 37)
  wait(2s)
  look(tab)
  expect color(tab, 120, 37.6).r > color(tab, 120, 37.6).b + 50  // This is the peg that holds it.
  expect seen(tab, 120, 48) == :white_cloth and seen(tab, 120, 63) == :green
  expect color(tab, 120, 63).g > color(tab, 120, 85).g + 25
  expect seen(tab, 48, 51) == :wood and not tab.is_visible("Inside the bundle")

  pass(tab, 70ms)
  tab.pointer_up()
  wait(6s)
  look(tab)
  expect seen(tab, 80, 83) == :blue
  expect [seen(tab, 16, 19), seen(tab, 80, 19), seen(tab, 16, 83)]
    == List.filled(3, Stuff.white_cloth)

  (clear, taken) = (color(tab, 151, 90), ledger(tab).0)
  pass(tab, 70ms)
  tab.click("Rinse")
  wait(4500ms)
  expect status(tab) == "The rinse takes off what hasn't held."
  look(tab)
  expect color(tab, 151, 90).r < clear.r - 10
  expect ledger(tab).3 > 0 and ledger(tab).0 == taken
}

test "a dipped corner drips, and shows when it's folded over but not when it's tucked under" {
  set_time_limit(4m)
  tab = open_with_white_cloth()
  press_at(tab, 87, 12)
  move_to(tab, 120, 10)
  wait(1500ms)
  move_to(tab, 120, 37)
  wait(2s)
  move_to(tab, 120, 2)
  wait(700ms)
  look(tab)
  expect List
    .filled_by(3 * 36, k => color(tab, 119.4 + F64(k % 3) * 0.6, 37 + F64(k / 3) * 0.4))
    .any(it => it.r < 140)

  pass(tab, 70ms)
  tab.pointer_up()
  wait(6s)
  press_at(tab, 9, 90)
  move_to(tab, 48, 51)
  look(tab)
  expect seen(tab, 42, 55) == :blue and seen(tab, 60, 30) == :white_cloth

  pass(tab, 70ms)
  move_to(tab, 9, 90)
  tab.pointer_up()
  tab.key_down("shift")
  press_at(tab, 9, 90)
  move_to(tab, 48, 51)
  look(tab)
  expect seen(tab, 42, 55) == :white_cloth and seen(tab, 14, 85) == :wood
}

test "on a phone that's held sideways, a finger folds a corner over and dips the bundle" {
  set_time_limit(4m)
  tab = begin_visit(width: 667, height: 331, has_touch: true)
  for label in ["New cloth", "Fold"] { tab.tap(label) }
  wait(1500ms)
  for (from, to) in [((9.0, 12.0), (48.0, 51.0)), ((86.0, 89.0), (120.0, 60.0))] {
    finger_at(tab, from.0, from.1)
    finger_to(tab, to.0, to.1)
    wait(2s)
    tab.finger_up()
    wait(1500ms)
  }

  expect bundle(tab) == "2 layers, 0 clamps" and ledger(tab).0 > 1000
  look(tab)
  expect seen(tab, 18, 21) == :wood and seen(tab, 60, 60) is :green | :blue
}
