import shading { direction, vec2 }
import ./foldings { Folding }
import ./piece { Piece }
import ./plane { to_point }
import ./rules/bundle { Fold, is_on_cloth }
import ./rules/crease { Point }
import ./rules/weave { Weave }
import ./test_folds { Move, corners_to_the_middle, stack_after }

fn white(across: Across = finest) -> Piece { Piece(Weave { across, seed: 1 }) }

fn left_of(x: F32) -> Line { Line { at: vec2(x, 0), toward_flap: vec2(-1, 0) } }

fn right_of(x: F32) -> Line { Line { at: vec2(x, 0), toward_flap: vec2(1, 0) } }

test "each round of corners doubles the layers, until the last corner is refused" {
  var piece = white(), readings = List<Int>()
  expect piece.layers == 1
  for line in corners_to_the_middle(4) {
    if piece.fold(line, :up) { readings.push(piece.layers) }
  }

  expect readings == [2, 2, 2, 2, 4, 4, 4, 4, 8, 8, 8, 8, 16, 16, 16]
  for _ in 0..3 { piece.unfold() }
  expect piece.layers == 8
}

test "the foldings are as thick as ever, on a new cloth or on a sample" {
  across = Across(each(finest, 160, 112, 96, 80))
  layers = Folding.all.map(folding => {
    var piece = white(across: across)
    for (line, way) in folding.folds() { _ = piece.fold(line, way) }
    piece.layers
  })

  expect layers == [32, 32, 16, 16, 12, 8, 8]
}

// The left and right edges are folded in until they overlap by this many cells.
fn layers_with_overlap(cells: F32, across: Across) -> Int {
  var piece = white(across: across)
  expect piece.fold(left_of(0.25), :up)
  expect piece.fold(right_of(0.75 - cells / F32(across) / 2), :up)
  piece.layers
}

test "two flaps are side by side until they overlap by a cell" {
  across = Across(each(finest, 80))
  expect [-3, 0, 0.9, 1.1, 9].map(cells => layers_with_overlap(F32(cells), across))
    == [2, 2, 2, 3, 3]
}

test "a whole bundle that's narrower than a cell still has its layers" {
  var piece = white(across: 16)
  for k in 1..=6 { expect piece.fold(right_of(1 / F32(1 << k)), :up) }
  expect piece.layers == 64
}

// The heights of the layers that the rules put at a point. This knows nothing of panels.
fn heights_at(at: Point, folds: [Fold]) -> List<Int> {
  fold = folds.last() else return if is_on_cloth(at) { [0] } else { [] }
  if fold.crease.depth(at) >= 0 { return [] }
  earlier = folds[..folds.size - 1]
  heights_at(at, earlier) + heights_at(fold.crease.mirror(at), earlier).map(it => fold.hinge - it)
}

// How many layers lie all the way round a circle, whose width is in cells.
fn layers_around(at: Vec2, cells: F32, folds: [Fold]) -> Int {
  var heights = heights_at(to_point(at), folds)
  for k in 0..12 {
    there = heights_at(to_point(at + direction(F32(k) * 0.5236) * (cells / finest / 2)), folds)
    heights.retain(height => there.has(height))
  }

  heights.size
}

test "after any folds, a needle finds that many layers somewhere, and more nowhere" (
  moves: List<Move>,
) {
  stack = stack_after(moves)
  needle = thickest(stack.panels, finest)
  expect 1 <= needle.layers <= layers_around(needle.at, 0.25, stack.bundle.folds)
  for panel in stack.panels {
    corners = panel.corners.map(to_vec)
    inside = corners[0].mix(corners[1], 0.5).mix(corners[2], 0.3)
    expect layers_around(inside, 1.75, stack.bundle.folds) <= needle.layers
  }
}
