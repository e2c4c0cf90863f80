// Does a list of steps at a pace that can be watched, with the same motions that a person would
// use.
import shading { Vec2, vec2 }
import ./bench { Bench }
import ./dip { Dip }
import ./layout { Layout }
import ./outline { Outline }
import ./plane { easing }
import ./steps { Step }

const clamping_seconds: F32 = 0.6

// A bundle has stopped swaying after this long over a tub.
const hovering_seconds: F32 = 1.5

// A dip's time starts after this much longer, when the bundle has been lowered.
const lowering_seconds: F32 = 0.6

// A quick airing adds this many moments to each one that passes anyway.
const extra_moments_of_air = 3

// Dye can creep about inside a bundle for minutes, but a quick airing has only three seconds, and
// its frames are slow. This is more than any flat cloth needs.
const longest_airing_seconds: F32 = 2

// `elapsed` is how long the first step has been going on, once it has begun.
pub type Dyer { pub readonly steps: List<Step> = [], elapsed: F32? = none }

pub fn Dyer.new(take steps: List<Step>) -> Dyer { Dyer { steps } }

pub fn Dyer.work(edit self, edit bench: Bench, layout: Layout, seconds: F32) {
  step = copy (@steps.first() else return)
  if @elapsed is none {
    if not can_begin(step, bench, layout) { return }
    begin(step, edit bench)
  }

  elapsed = (@elapsed else 0) + seconds
  @elapsed = elapsed
  if carry_on(step, edit bench, layout, elapsed, seconds) {
    _ = @steps.remove(0)
    @elapsed = none
  }
}

// One dip follows another without a trip back to the board, and a dry cloth needs none to be aired.
fn can_begin(step: Step, bench: Bench, layout: Layout) -> Bool {
  if step is :dip(_) {
    bench.hand is none and bench.flap is none
  } else {
    bench.is_at_rest(layout) or (step is :air and bench.piece.is_dry())
  }
}

fn begin(step: Step, edit bench: Bench) {
  match step {
    :fold(line, way) => bench.begin_fold(line, way)
    :clamp(clamp) => bench.add_clamp(clamp)
    :dip(dip) => bench.pick_up(grip_for(dip, bench.piece.stack.outline))
    :open_last_fold => bench.begin_unfold()
    :unfold | :pause(_) | :air => {}
  }
}

// Returns whether the step is over.
fn carry_on(step: Step, edit bench: Bench, layout: Layout, elapsed: F32, seconds: F32) -> Bool {
  match step {
    :fold(_, _) | :open_last_fold => bench.flap is none
    :clamp(_) => elapsed >= clamping_seconds
    :pause(duration) => elapsed >= duration
    :air => bench.piece.air_for(extra_moments_of_air) or elapsed >= longest_airing_seconds
    :unfold => {
      if bench.flap is none { bench.begin_unfold() }
      bench.flap is none
    }
    :dip(dip) => {
      guide_hand(dip, edit bench, layout, elapsed > hovering_seconds, seconds)
      is_over = elapsed >= hovering_seconds + lowering_seconds + dip.seconds
      if is_over { bench.let_go() }
      is_over
    }
  }
}

// A point near the edge that's straight above the middle, when the bundle hangs as it should.
fn grip_for(dip: Dip, outline: Outline) -> Vec2 {
  var grip = outline.middle()
  for _ in 0..8 { grip -= dip.down * (outline.margin(grip) * 0.25) }
  grip
}

fn guide_hand(dip: Dip, edit bench: Bench, layout: Layout, is_lowered: Bool, seconds: F32) {
  (outline, scale, tank) = (bench.piece.stack.outline, bench.pose.scale, layout.tank(dip.tub))
  if edit bench.hand is some(hand) {
    height = if is_lowered {
      tank.surface() + dip.waterline(outline).depth(hand.grip) * scale
    } else {
      tank.rim - 4 - outline.reach(hand.grip, dip.down) * scale
    }

    hand.hold = if is_lowered { :in_liquid } else { :out_of_liquid }
    hand.goal = hand.goal.mix(vec2(tank.middle(), height), easing(4.5, seconds))
  }
}
