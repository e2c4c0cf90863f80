import shading { vec2 }
import ./foldings { Folding }
import ./outline { bounds_of }
import ./plane { to_vec }
import ./recipes
import ./rules/weave { Weave }
import ./test_numbers { scatter }

const room = Layout(1.9)

// A square of sixteen layers, which covers the bottom right corner of where the cloth was.
fn with_squares() -> Bench {
  var piece = Piece(Weave { across: 32, seed: 1 })
  for (line, way) in Folding.squares.folds() { expect piece.fold(line, way) }
  Bench(piece, room)
}

fn Bench.wait(edit self, steps: Int) {
  for _ in 0..steps { @step(room, 1.0 / 60) }
}

fn Bench.take_to(edit self, goal: Vec2) {
  if edit @hand is some(hand) { hand.goal = goal }
}

fn Bench.bounds(self) -> (Vec2, Vec2) {
  bounds_of(@piece.stack.outline.corners.map(corner => @pose.to_room(corner)))
}

fn Bench.dye_at(self, column: Int, row: Int) -> Int {
  cell = @piece.cloth.dye.cells[row * 32 + column]
  cell.wet + cell.green + cell.blue + cell.loose
}

test "a bundle that's held by one corner dips the opposite one" {
  var bench = with_squares()
  bench.pick_up(vec2(1, 0.75))
  bench.take_to(vec2(120, 10))
  bench.wait(120)
  expect bench.piece.taken() == 0

  // It hangs 33 long, and the surface is at 58.
  bench.take_to(vec2(120, 33))
  bench.wait(120)
  expect bench.dye_at(24, 31) > 10_000
  expect bench.dye_at(31, 24) == 0 and bench.dye_at(31, 31) == 0 and bench.dye_at(24, 24) == 0
}

test "a bundle that's let go of in the vat goes back to the board" {
  var bench = with_squares()
  bench.pick_up(vec2(1, 0.75))
  bench.take_to(vec2(120, 90))
  bench.wait(120)
  expect bench.immersion(room) is some((:vat, _))
  bench.let_go()
  bench.wait(90)
  expect bench.is_at_rest(room) and bench.pose.angle.abs() < 0.02
}

test "a bundle that's in a tub never pokes through its glass" (goals: List<(u8, u8)>) {
  var bench = with_squares()
  bench.pick_up(vec2(0.8, 0.9))
  for (x, y) in goals[..min(goals.size, 4)] {
    bench.take_to(vec2(F32(255 - x) * 0.8, F32(255 - y) / 2))
    for _ in 0..40 {
      bench.wait(1)
      (tub, _) = bench.immersion(room) else continue
      (low, high) = bench.bounds()
      tank = room.tank(tub)
      expect tank.left < low.x and high.x < tank.right and high.y < tank.floor
    }
  }
}

// How far a place is inside a tub's liquid. It's negative outside.
fn depth_in(tank: layout.Tank, at: Vec2) -> F32 {
  min(min(at.x - tank.left, tank.right - at.x), min(at.y - tank.surface(), tank.floor - at.y))
}

// The bath that the cloth is given has to cover the cells that are seen in the liquid, and no
// others.
fn Bench.expect_bathed_as_shown(self, layout: Layout) {
  binding = @piece.cloth.binding
  bath = @immersion(layout).map(((tub, waterline)) => tub.bath(waterline))

  // A bundle that hasn't gone in over a rim is drawn in front of the tubs.
  is_behind_glass = @hand?.within is not none
  for cell in 0..binding.weave.cell_count() {
    at = binding.position_of(cell)
    shown = @pose.to_room(to_vec(at))
    (vat, rinse) = (depth_in(layout.vat, shown), depth_in(layout.rinse, shown))
    if vat.abs() < 0.1 or rinse.abs() < 0.1 { continue }
    expect (bath is some(:vat(line)) and line.lifts(at)) == (is_behind_glass and vat > 0)
    expect (bath is some(:rinse(line)) and line.lifts(at)) == (is_behind_glass and rinse > 0)
  }
}

data Tug { x: u8, y: u8, steps: Int where 1 <= it <= 60 }
type Tugs = List<Tug> where it.size <= 5

test "a carried bundle is in a bath just where it's seen to be in the liquid" (
  folding: Folding?,
  corner: u8,
  is_wide: Bool,
  tugs: Tugs,
) {
  var piece = Piece(Weave { across: 6, seed: 1 })
  for (line, way) in folding?.folds() else [] { expect piece.fold(line, way) }
  layout = Layout(if is_wide { 1.9 } else { 0.6 })
  var bench = Bench(piece, layout)
  bench.pick_up(bench.piece.stack.outline.corner(corner))
  for tug in tugs {
    (x, y) = (scatter(tug.x, stride: 157), 255 - scatter(tug.y, stride: 59))
    across_view = vec2(F32(x), F32(y)) / 255
    bench.take_to(layout.camera.top_left + layout.camera.size * across_view)
    for _ in 0..tug.steps {
      bench.step(layout, 1.0 / 60)
      bench.expect_bathed_as_shown(layout)
    }
  }
}

test "a flap swings open before the fold is undone" {
  var bench = with_squares()
  bench.begin_unfold()
  bench.wait(20)
  expect bench.piece.stack.panels.size == 16 and not bench.is_at_rest(room)
  bench.wait(20)
  expect bench.piece.stack.panels.size == 12 and bench.is_at_rest(room)
}

test "the clamps come off before a flap moves, and no dye moves until it has landed" {
  var bench = with_squares()
  recipes.dip_all(1).rush(edit bench.piece)
  recipes.block(:disc, vec2(0.9, 0.9), vec2(0.05, 0)).rush(edit bench.piece)
  before = copy bench.piece.cloth.dye.cells
  bench.begin_unfold()
  expect bench.piece.clamps().is_empty()
  bench.wait(20)
  expect bench.piece.cloth.dye.cells == before
  bench.wait(20)
  expect bench.piece.cloth.dye.cells != before
}
