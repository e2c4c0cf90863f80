// The whole dye house: the bench, and the dyer who works at it.
import random { Rng }
import shading { mix }
import ./bench { Bench }
import ./dyer { Dyer }
import ./layout { Layout }
import ./piece { Piece }
import ./recipes { Recipe }
import ./rules/weave { Across, Weave }
import ./steps { dye_rate }
import ./water { Water }
import ./plane { easing }

pub const step_seconds: F32 = 1.0 / dye_rate

pub type Studio {
  pub readonly layout: Layout,
  pub readonly bench: Bench,
  pub readonly time: F32 = 0,
  pub readonly water: Water = Water(),
  pub readonly peek: F32 = 0,
  dyer: Dyer,
}

pub fn Studio.new(across: Across, seed: u32) -> Studio {
  layout = Layout(2)
  var rng = random.new(seed)
  bench = Bench(Piece(Weave { across, seed }), layout)
  Studio { layout, bench, dyer: Dyer(Recipe.moons.steps(edit rng)) }
}

pub fn Studio.resize(edit self, aspect: F32) { @layout = Layout(aspect) }

pub fn Studio.step(edit self) {
  @time += step_seconds
  @dyer.work(edit @bench, @layout, step_seconds)
  @bench.step(@layout, step_seconds)
  @water.step(@bench, @layout, step_seconds)
  is_away = @bench.hand is not none and @layout.tub_under(@bench.pose.at) is not none
  @peek = mix(@peek, if is_away { 1 } else { 0 }, easing(6, step_seconds))
}
