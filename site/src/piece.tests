import shading { vec2 }
import ./foldings { Folding }

fn small() -> Piece { Piece(Weave { across: 16, seed: 1 }) }

fn left_of(x: F32) -> Line { Line { at: vec2(x, 0), toward_flap: vec2(-1, 0) } }

fn above(y: F32) -> Line { Line { at: vec2(0, y), toward_flap: vec2(0, -1) } }

fn disc(x: F32) -> Clamp {
  Clamp { shape: :disc, center: to_point(vec2(x, 0.5)), reach: to_point(vec2(0.02, 0)) }
}

test "a line that misses the cloth, on either side, makes no fold" {
  var piece = small()
  piece.add_clamp(disc(0.5))
  expect not piece.fold(left_of(0), :up) and not piece.fold(left_of(1.2), :up)
  expect piece.stack.is_flat() and piece.clamps().size == 1
}

test "a bundle stops at 96 panels" {
  var piece = small()
  made = [0.5, 0.75, 0.875, 0.9375].map(x => piece.fold(left_of(F32(x)), :up))
    + [0.5, 0.75, 0.875].map(y => piece.fold(above(F32(y)), :up))
  expect made == [true, true, true, true, true, true, false]
  expect piece.stack.panels.size == 64
}

test "a 96th panel is allowed, and a 97th isn't" {
  // The first fold each way falls short, so one panel sticks out at the bottom right.
  var piece = small()
  for x in [0.3, 0.6, 0.75, 0.825] { expect piece.fold(left_of(F32(x)), :up) }
  for y in [0.45, 0.675] { expect piece.fold(above(F32(y)), :up) }
  corner = Line.joining(vec2(0.95, 1), vec2(1, 0.95))
  expect piece.stack.panels.size == 48 and piece.stack.folded(corner, :up)?.panels.size == 49
  expect piece.stack.can_fold_again() and piece.fold(above(0.7875), :up)
  expect piece.stack.panels.size == 96 and not piece.stack.can_fold_again()
  expect not piece.fold(corner, :up)
}

test "a 16th fold is allowed, and a 17th isn't" {
  var piece = small()
  for k in 1..=16 {
    expect piece.stack.can_fold_again() and piece.fold(left_of(F32(k) / 32), :up)
  }

  expect not piece.stack.can_fold_again() and not piece.fold(left_of(17.0 / 32), :up)
}

test "every fold of every folding can be made" {
  for folding in Folding.all {
    var piece = small()
    for (line, way) in folding.folds() { expect piece.fold(line, way) }
  }
}

test "wrinkles stay where the creases were, and folding there again adds none" {
  var piece = small()
  for _ in 0..2 {
    expect piece.fold(left_of(0.5), :up) and piece.fold(left_of(0.75), :up)
    piece.unfold()
    piece.unfold()
  }

  expect piece.wrinkles.map(wrinkle => wrinkle.from.x).sorted_by(x => x) == [0.25, 0.5, 0.75]
  expect piece.wrinkles.all(wrinkle => (wrinkle.to - wrinkle.from).abs() == vec2(0, 1))
}

test "a clamp comes off where it's touched, and the oldest when they run out" {
  var piece = small()
  for k in 0..13 { piece.add_clamp(disc(F32(k) / 16)) }
  expect piece.remove_clamp_at(vec2(0, 0.5)) is none
  expect piece.remove_clamp_at(vec2(0.125, 0.5)) == disc(0.125)
  expect piece.clamps() == [1, 3, 4, 5, 6, 7, 8, 9, 10, 11, 12].map(k => disc(F32(k) / 16))
}
