// The whole dye house: the bench, and the dyer who works at it.
import random { Rng }
import ./bench { Bench }
import ./dyer { Dyer }
import ./layout { Layout }
import ./piece { Piece }
import ./recipes { Recipe }
import ./rules/weave { Across, Weave }
import ./steps { dye_rate }

pub const step_seconds: F32 = 1.0 / dye_rate

pub type Studio {
  pub readonly layout: Layout,
  pub readonly bench: Bench,
  pub readonly time: F32 = 0,
  dyer: Dyer,
}

pub fn Studio.new(across: Across, seed: u32) -> Studio {
  layout = Layout(2)
  var rng = random.new(seed)
  bench = Bench(Piece(Weave { across, seed }), layout)
  Studio { layout, bench, dyer: Dyer(Recipe.moons.steps(edit rng)) }
}

pub fn Studio.resize(edit self, aspect: F32) { @layout = Layout(aspect) }

pub fn Studio.step(edit self) {
  @time += step_seconds
  @dyer.work(edit @bench, @layout, step_seconds)
  @bench.step(@layout, step_seconds)
}
