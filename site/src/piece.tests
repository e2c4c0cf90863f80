import shading { vec2 }
import ./foldings { Folding }

fn small() -> Piece { Piece(Weave { across: 16, seed: 1 }) }

fn left_of(x: F32) -> Line { Line { at: vec2(x, 0), toward_flap: vec2(-1, 0) } }

fn disc(x: F32) -> Clamp {
  Clamp { shape: :disc, center: to_point(vec2(x, 0.5)), reach: to_point(vec2(0.02, 0)) }
}

test "a line that misses the cloth, on either side, makes no fold" {
  var piece = small()
  piece.add_clamp(disc(0.5))
  expect not piece.fold(left_of(0), :up) and not piece.fold(left_of(1.2), :up)
  expect piece.stack.is_flat() and piece.clamps().size == 1
}

test "a bundle stops at 96 layers" {
  var piece = small()
  made = [0.5, 0.75, 0.875, 0.9375].map(x => piece.fold(left_of(F32(x)), :up))
    + [0.5, 0.75, 0.875].map(
      y => piece.fold(Line { at: vec2(0, F32(y)), toward_flap: vec2(0, -1) }, :up)
    )
  expect made == [true, true, true, true, true, true, false]
  expect piece.stack.panels.size == 64
}

test "every fold of every folding can be made" {
  for folding in Folding.all {
    var piece = small()
    for (line, way) in folding.folds() { expect piece.fold(line, way) }
  }
}

test "wrinkles stay where the creases were, and folding there again adds none" {
  var piece = small()
  for _ in 0..2 {
    expect piece.fold(left_of(0.5), :up) and piece.fold(left_of(0.75), :up)
    piece.unfold()
    piece.unfold()
  }

  expect piece.wrinkles.map(wrinkle => wrinkle.from.x).sorted_by(x => x) == [0.25, 0.5, 0.75]
  expect piece.wrinkles.all(wrinkle => (wrinkle.to - wrinkle.from).abs() == vec2(0, 1))
}

test "a clamp comes off where it's touched, and the oldest when they run out" {
  var piece = small()
  for k in 0..13 { piece.add_clamp(disc(F32(k) / 16)) }
  expect piece.remove_clamp_at(vec2(0, 0.5)) is none
  expect piece.remove_clamp_at(vec2(0.125, 0.5)) == disc(0.125)
  expect piece.clamps() == [1, 3, 4, 5, 6, 7, 8, 9, 10, 11, 12].map(k => disc(F32(k) / 16))
}
