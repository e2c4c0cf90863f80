// The piece that's being worked on, and how it's moving: lying on the board, folding, or carried.
import shading { Vec2 }
import ./hand { Hand }
import ./layout { Layout }
import ./piece { Piece, Who }
import ./plane { Line, easing }
import ./pose { Pose }
import ./rules/bundle { Way }
import ./rules/clamp { Clamp }
import ./rules/crease { Crease }
import ./tub { Tub }

const folding_seconds: F32 = 0.55

// The last fold's flap, while it's in motion. It's closed at 0.0, and lies open at 1.0.
pub data Flap { openness: F32, is_opening: Bool }

// `worker` is whose doing the folds, blocks and dips are, whether by hand or by a button. A bundle
// `is_away` from when it's picked up until it's lying on the board again.
pub type Bench {
  pub piece: Piece,
  pub pose: Pose,
  pub worker: Who = :dyer,
  pub hand: Hand? = none,
  pub readonly flap: Flap? = none,
  pub readonly is_away: Bool = false,
}

pub fn Bench.new(take piece: Piece, layout: Layout) -> Bench {
  Bench { pose: Pose.on_board(layout, piece.stack.outline), piece }
}

// Whether the bundle is lying on the board, or very nearly, with no flap in the air.
pub fn Bench.is_at_rest(self, layout: Layout) -> Bool {
  resting = Pose.on_board(layout, @piece.stack.outline)
  @hand is none and @flap is none and (@pose.to_room(resting.pivot) - resting.at).length() < 4
}

pub fn Bench.fold(edit self, line: Line, way: Way) -> Bool {
  is_made = @piece.fold(line, way)
  if is_made { @piece.note_work_by(@worker) }
  is_made
}

pub fn Bench.add_clamp(edit self, clamp: Clamp) {
  @piece.add_clamp(clamp)
  @piece.note_work_by(@worker)
}

pub fn Bench.begin_fold(edit self, line: Line, way: Way) {
  if @fold(line, way) { @flap = Flap { openness: 1, is_opening: false } }
}

pub fn Bench.begin_fold_along(edit self, crease: Crease, way: Way) {
  if @piece.fold_along(crease, way) { @flap = Flap { openness: 1, is_opening: false } }
}

// The cloth stays folded, as far as the dye knows, until the flap has swung all the way open.
pub fn Bench.begin_unfold(edit self) {
  @piece.remove_clamps(for_a_flap: not @piece.stack.is_flat())
  if not @piece.stack.is_flat() { @flap = Flap { openness: 0, is_opening: true } }
}

pub fn Bench.land_flap(edit self) { @move_flap(folding_seconds * 2) }

// A bundle that changes hands stays in whichever tub it's in.
pub fn Bench.pick_up(edit self, grip: Vec2) {
  @hand = Hand(grip, @pose.to_room(grip), @hand?.within)
  @is_away = true
}

pub fn Bench.let_go(edit self) {
  if edit @hand is some(hand) { hand.let_go() }
}

// The tub that the bundle is dipped in, and where its surface crosses the bundle.
pub fn Bench.immersion(self, layout: Layout) -> (Tub, Line)? {
  hand = try @hand
  (try hand.within, try hand.waterline(@pose, @piece.stack.outline, layout))
}

pub fn Bench.step(edit self, layout: Layout, seconds: F32) {
  // A bundle that nobody holds or folds gets only air.
  claim if old @hand is none and old @flap is none {
    @piece.is_only_aired_since(old @piece) and @hand is none and @flap is none
  }

  @move(layout, seconds)
  if @flap is not none { return }
  bath = if @immersion(layout) is some((tub, waterline)) { tub.bath(waterline) } else { :air }
  if bath is not :air { @piece.note_work_by(@worker) }
  @piece.step(bath)
}

// Lets time pass for the bundle, but not for its dye.
pub fn Bench.move(edit self, layout: Layout, seconds: F32) {
  @move_flap(seconds)
  @move_bundle(layout, seconds)
  if @is_away and @is_at_rest(layout) { @is_away = false }
}

fn Bench.move_flap(edit self, seconds: F32) {
  Flap { openness, is_opening } = @flap else return
  moved = openness + (if is_opening { seconds } else { -seconds }) / folding_seconds
  @flap = if 0 < moved < 1 { Flap { openness: moved, is_opening } } else { none }
  if moved >= 1 { @piece.unfold() }
}

fn Bench.move_bundle(edit self, layout: Layout, seconds: F32) {
  stack = @piece.stack
  if edit @hand is some(hand) {
    hand.carry(edit @pose, stack.outline, layout, seconds)
    if hand.is_done(@pose, stack.outline, layout) { @hand = none }
    return
  }

  // While a flap is still out, the board has to have room for it.
  is_flap_out = @flap is some(flap) and (flap.is_opening or flap.openness > 0.6)
  resting = Pose.on_board(layout, if is_flap_out { stack.outline_before } else { stack.outline })
  @pose = @pose.toward(resting, easing(6, seconds))
}
