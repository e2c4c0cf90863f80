import math { pi }
import shading { direction }
import ./foldings { Folding }
import ./piece { Piece }
import ./rules/crease { Point }
import ./rules/weave { Weave }

// The cloth covers the room from (8, 11) to (88, 91).
const room = Layout(1.9)

fn white() -> Bench { Bench(Piece(Weave { across: 16, seed: 1 }), room) }

fn drag(edit bench: Bench, tool: Tool, from: Vec2, to: Vec2) {
  var gesture = Gesture.begin(tool, from, edit bench)
  gesture.drag(to, edit bench, room)
  gesture.release(edit bench)
}

fn corners_after(from: Vec2, to: Vec2) -> List<Vec2> {
  var bench = white()
  drag(edit bench, :fold(:up), from, to)
  bench.piece.stack.outline.corners
}

test "a corner that's dragged to about another corner lands exactly on it" {
  expect corners_after(vec2(10, 12), vec2(86, 92)) == [vec2(0, 1), vec2(1, 0), vec2(1, 1)]
  expect corners_after(vec2(10, 12), vec2(86, 13))
    == [vec2(0.5, 0), vec2(1, 0), vec2(1, 1), vec2(0.5, 1)]
}

test "a drag in the middle peels the cloth from behind, square to the edge" {
  expect corners_after(vec2(30, 51), vec2(70, 51))
    == [vec2(0.25, 0), vec2(1, 0), vec2(1, 1), vec2(0.25, 1)]
  expect corners_after(vec2(9, 40), vec2(87, 42))[0] == vec2(0.5, 0)
}

test "a tap folds nothing" {
  expect corners_after(vec2(30, 51), vec2(31, 52))[0] == vec2(0, 0)
}

test "a flap can be tucked underneath" {
  var bench = white()
  drag(edit bench, :fold(:down), vec2(30, 51), vec2(70, 51))
  expect bench.piece.stack.bundle.folds.map(fold => fold.way()) == [Way.down]
}

test "a clamp is sized by a drag, moved by another, and taken off by a tap" {
  var bench = white()
  drag(edit bench, :clamp(:petal), vec2(48, 51), vec2(68, 51))
  reach = to_point(vec2(0.25, 0))
  expect bench.piece.clamps() == [Clamp { shape: :petal, center: to_point(vec2(0.5, 0.5)), reach }]
  drag(edit bench, :clamp(:disc), vec2(53, 51), vec2(53, 71))
  expect bench.piece.clamps() == [Clamp { shape: :petal, center: to_point(vec2(0.5, 0.75)), reach }]
  drag(edit bench, :clamp(:disc), vec2(50, 71), vec2(50, 71))
  expect bench.piece.clamps().is_empty()
}

test "a stick on a thick bundle comes off when it's tapped where it's drawn" {
  var piece = Piece(Weave { across: 16, seed: 1 })
  for (line, way) in Folding.squares.folds() { expect piece.fold(line, way) }
  var bench = Bench(piece, room)
  drag(edit bench, :clamp(:stick), vec2(48, 51), vec2(48, 51))
  drawn = bench.pose.to_room(to_vec(bench.piece.clamps()[0].center))
    + stack.stacking(15, 16, bench.pose.scale)
  drag(edit bench, :clamp(:stick), drawn, drawn)
  expect bench.piece.clamps().is_empty()
}

fn Bench.drawn_at(self, point: Point) -> Vec2 {
  @piece.stack.top_face(@pose).to_room(to_vec(point))
}

test "on any bundle, a block goes where it's pressed, and comes off where it's seen" (
  folding: Folding?,
  shape: Shape,
  corner: u8,
  turn: u8,
) {
  var piece = Piece(Weave { across: 4, seed: 1 })
  for (line, way) in folding?.folds() else [] { expect piece.fold(line, way) }
  var bench = Bench(piece, room)
  outline = copy bench.piece.stack.outline
  from = bench.pose.to_room(outline.middle().mix(outline.corner(corner), 0.4))
  to = from + direction(F32(turn)) * 6
  drag(edit bench, :clamp(shape), from, to)
  [clamp] = copy bench.piece.clamps() else panic("one clamp")
  tip = Point { x: clamp.center.x + clamp.reach.x, y: clamp.center.y + clamp.reach.y }
  expect (bench.drawn_at(clamp.center) - from).length() < 0.05
  expect (bench.drawn_at(tip) - to).length() < 0.05

  // Every shape has wood this far along its axis.
  drag(edit bench, :clamp(shape), from.mix(to, 0.8), from.mix(to, 0.8))
  expect bench.piece.clamps().is_empty()
}

test "a canceled gesture puts a clamp back" {
  var bench = white()
  drag(edit bench, :clamp(:disc), vec2(48, 51), vec2(48, 51))
  before = copy bench.piece.clamps()
  var gesture = Gesture.begin(:clamp(:disc), vec2(48, 51), edit bench)
  gesture.drag(vec2(70, 70), edit bench, room)
  gesture.cancel(edit bench)
  expect bench.piece.clamps() == before and before.size == 1
}

test "a fold that's pulled on to the vat becomes a dip" {
  var bench = white()
  drag(edit bench, :fold(:up), vec2(30, 51), vec2(120, 70))
  expect bench.piece.stack.is_flat() and bench.hand?.goal == vec2(120, 70)
}

test "a drag settles on the nearest multiple of 7.5 degrees" {
  degrees = F32(each(0..48)) * 7.5
  pull = direction((degrees + each(-3, 3)) * pi / 180) * 20
  var bench = white()
  drag(edit bench, :fold(:up), vec2(48, 51), vec2(48, 51) + pull)
  [fold] = bench.piece.stack.bundle.folds else panic("no fold")
  expect (Line.of(fold.crease).toward_flap + direction(degrees * pi / 180)).length() < 0.002
}

test "a clamp that's dragged off the bundle stays off" {
  var bench = white()
  drag(edit bench, :clamp(:disc), vec2(48, 51), vec2(58, 51))
  drag(edit bench, :clamp(:disc), vec2(48, 51), vec2(93, 51))
  expect bench.piece.clamps().size == 1
  drag(edit bench, :clamp(:disc), vec2(86, 51), vec2(96, 51))
  expect bench.piece.clamps().is_empty()
}

test "a bundle that's in the air can't be folded or clamped" {
  var bench = white()
  bench.pick_up(vec2(0, 0))
  drag(edit bench, each(Tool.fold(:up), Tool.clamp(:disc)), vec2(30, 51), vec2(70, 51))
  expect bench.piece.stack.is_flat() and bench.piece.clamps().is_empty()
}

test "a clamp that's put on while a flap is opening isn't lost when the flap lands" {
  var bench = white()
  drag(edit bench, :fold(:up), vec2(30, 51), vec2(70, 51))
  bench.begin_unfold()
  drag(edit bench, :clamp(:disc), vec2(60, 51), vec2(70, 51))
  for _ in 0..60 { bench.step(room, 1.0 / 60) }
  expect bench.piece.stack.is_flat() and bench.piece.clamps().size == 1
}
