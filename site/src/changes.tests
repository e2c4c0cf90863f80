import shading { vec2 }
import ./piece { Piece }
import ./rules/weave { Weave }
import ./tub { Tub }

const corner = Figures { seconds: 4.4, depth: (:centimeters(37.3), 113.1) }
const sunk = Figures { seconds: 150, depth: (:all_of_it, 20) }

fn seconds(typed: Str, figures: Figures = corner) -> Seconds? {
  Draft { seconds: typed }.read(figures).seconds
}

fn level(typed: Str, figures: Figures = corner) -> Level? {
  Draft { depth: typed }.read(figures).level
}

test "seconds go from 0 to 120, to one decimal" {
  expect seconds("0") == 0 and seconds("120") == 120 and seconds(" 15 ") == 15
  expect seconds("2.26") == 2.3 and seconds("2,5") == 2.5 and seconds(".5") == 0.5
  expect seconds(
    each("-1", "-0.01", "121", "120.01", "abc", "nan", "inf", "1e400", "1,000", "5 5")
  ) fails Refusal.seconds
}

test "a depth goes from 0.1 cm to all of it" {
  expect level("0.1") == Level.centimeters(0.1) and level("113") == Level.centimeters(113)
  expect level(each("113.1", "all", " All of it")) == Level.all_of_it
  expect level("19.9", figures: sunk) == Level.centimeters(19.9)
  expect level(each("0", "0.09", "-5", "113.2", "deep", "nan")) fails Refusal.depth(113.1)
}

test "nothing, or the figure that a step has, is no change, but 0 always leaves it out" {
  expect Draft {}.read(corner) == Change {}
  expect Draft { seconds: "4.4", depth: "37.3" }.read(corner) == Change {}
  expect Draft { seconds: "150", depth: each("20", "all") }.read(sunk) == Change {}
  expect seconds("0", figures: Figures { seconds: 0 }) == 0
}

test "no draft makes the reader panic" (draft: Draft) {
  change = draft.read(corner) catch _ { Change {} }
  expect change.level is not some(:centimeters(deep)) or 0.1 <= deep < 113.1
}

test "a changed stay is held still, the way up that it was at its deepest" {
  var piece = Piece(Weave { across: 4, seed: 1 })
  outline = copy piece.stack.outline
  for (down, depth) in [(vec2(0, 1), 0.25), (vec2(1, 0), 0.5), (vec2(0, -1), 0.125)] {
    piece.step(Tub.rinse.bath(Dip { down, depth: F32(depth), seconds: 0 }.waterline(outline)))
  }

  // Each has the moments that it should last, and how far from the left its waterline should be.
  (change, moments, left) = each(
    (Change { seconds: 2 }, 120, 0.5),
    (Change { level: :centimeters(8) }, 3, 0.9),
    (Change { seconds: 0.1, level: :all_of_it }, 6, -0.05),
  )

  [:stay(stay)] =
    varied(piece.plan.acts, Map.of([0], at => (Size(at), change))) else panic("no stay")
  expect stay.tub is :rinse and stay.waterlines == List.filled(moments, stay.deepest)
  line = Line.of(stay.deepest)
  expect line.toward_flap == vec2(1, 0) and (line.at.x - F32(left)).abs() < 0.001
  expect varied(piece.plan.acts, Map.of([0], at => (Size(at), Change {}))) == piece.plan.acts
}
