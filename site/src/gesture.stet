// What a press, a drag and a release do to the piece on the bench.
import shading { Vec2, vec2 }
import ./bench { Bench }
import ./layout { Layout }
import ./peeling
import ./plane { Line, to_point, to_vec }
import ./rules/bundle { Way }
import ./rules/clamp { Clamp, Shape }
import ./stack { Stack }

// Two places in the room are the same to a finger if they're this close.
pub const fingertip: F32 = 4

pub type Tool = fold(Way) | clamp(Shape) | dip

// What a drag would do if it ended now.
pub type Preview = no_fold | too_many_panels | folded(Line, Stack)

// A fold or a clamp is only a preview until the release, and a clamp that's being moved is off the
// cloth till then. Each `from` is the point of the bundle that was pressed. A press that's only
// `touching` does nothing until it's dragged more than `slip` from its `place` in the room.
pub type Gesture =
  | touching(from: Vec2, tool: Tool, place: Vec2, slip: F32)
  | folding(from: Vec2, way: Way, preview: Preview)
  | placing(from: Vec2, clamp: Clamp)
  | moving(from: Vec2, clamp: Clamp, shift: Vec2?)
  | carrying

pub fn is_on_bundle(place: Vec2, bench: Bench) -> Bool {
  bench.piece.stack.outline.margin(bench.pose.to_bundle(place)) * bench.pose.scale > -fingertip
}

// A bundle that was pressed in the air is carried, even if it has landed when the drag begins.
pub fn Gesture.touch(tool: Tool, place: Vec2, slip: F32, bench: Bench) -> Gesture {
  :touching(bench.pose.to_bundle(place), if bench.hand is none { tool } else { :dip }, place, slip)
}

pub fn Gesture.begin(tool: Tool, place: Vec2, edit bench: Bench) -> Gesture {
  from = bench.pose.to_bundle(place)
  bench.worker = :person

  // A bundle that's in the air can only be carried.
  if bench.hand is not none { return carry(from, edit bench) }
  bench.land_flap()
  match tool {
    :fold(way) => :folding(from, way, :no_fold)
    :dip => carry(from, edit bench)
    :clamp(shape) => {
      at = on_top(place, bench)
      if bench.piece.remove_clamp_at(at) is some(clamp) { return :moving(at, clamp, none) }
      reach = to_point(vec2(0, -0.16) * bench.piece.stack.outline.diameter())
      :placing(at, Clamp { shape, center: to_point(at), reach })
    }
  }
}

// Blocks are seen on the top layer, so that's where they're handled.
fn on_top(place: Vec2, bench: Bench) -> Vec2 {
  bench.piece.stack.top_face(bench.pose).to_bundle(place)
}

fn carry(grip: Vec2, edit bench: Bench) -> Gesture {
  bench.pick_up(grip)
  :carrying
}

pub fn Gesture.drag(edit self, place: Vec2, edit bench: Bench, layout: Layout) {
  if self is :touching(from, tool, pressed, slip) and (place - pressed).length() > slip {
    self = Gesture.begin(tool, bench.pose.to_room(from), edit bench)
  }

  to = if @clamp() is none { bench.pose.to_bundle(place) } else { on_top(place, bench) }
  near = fingertip / bench.pose.scale
  self = match self {
    // Whoever pulls the cloth right off the board means to dip it.
    :folding(from, _, _) if layout.is_by_the_tubs(place) => carry(from, edit bench)
    :folding(from, way, _) =>
      :folding(from, way, preview_of(bench.piece.stack, from, to, way, near))
    :placing(from, clamp) if (to - from).length() > near / 2 =>
      :placing(from, Clamp { ..clamp, reach: to_point(to - from) })
    :moving(from, clamp, shift) if shift is not none or (to - from).length() > near / 2 =>
      :moving(from, clamp, to - from)
    else => self
  }

  if self is :carrying and edit bench.hand is some(hand) {
    hand.goal = layout.nearest_in_view(place)
  }
}

fn preview_of(stack: Stack, from: Vec2, to: Vec2, way: Way, near: F32) -> Preview {
  line = peeling.crease_for(from, to, stack.outline, near) else return :no_fold
  if stack.folded(line, way) is some(folded) { return :folded(line, folded) }
  if stack.would_have_too_many_panels(line) { :too_many_panels } else { :no_fold }
}

pub fn Gesture.release(self, edit bench: Bench) {
  if self is :folding(_, way, :folded(line, _)) { _ = bench.fold(line, way) }
  bench.let_go()

  // A clamp that's only tapped, or that's dragged off the bundle, stays off.
  if self is :moving(_, _, none) { return }
  clamp = @clamp() else return
  if bench.piece.stack.outline.margin(to_vec(clamp.center)) > -to_vec(clamp.reach).length() {
    bench.add_clamp(clamp)
  }
}

// Leaves the piece as it was before the press, as when the browser takes a touch away.
pub fn Gesture.cancel(self, edit bench: Bench) {
  if self is :moving(_, clamp, _) { bench.piece.add_clamp(clamp) }
  bench.let_go()
}

// The clamp that's in the person's hand.
pub fn Gesture.clamp(self) -> Clamp? {
  match self {
    :placing(_, clamp) => clamp
    :moving(_, clamp, shift) => Clamp {
      ..clamp,
      center: to_point(to_vec(clamp.center) + (shift else Vec2.zero())),
    }
    :touching(_, _, _, _) | :folding(_, _, _) | :carrying => none
  }
}
