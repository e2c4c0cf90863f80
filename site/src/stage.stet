// How a bundle is folded and clamped at some point in a plan, worked out with no dye.
import ./acts { Act, Bound }
import ./rules/bundle { Bundle }
import ./rules/clamp { Clamp, most_clamps }
import ./stack { Stack }

// Dye settles in minutes, so an airing of years has been forged.
const longest_airing = 1 << 32

pub type Stage { pub readonly stack: Stack, pub readonly clamps: List<Clamp> = [] }

pub fn Stage.flat() -> Stage { Stage { stack: Stack.of(Bundle.flat()) } }

spec fn Stage.bound(self) -> Bound { Bound.of(@stack.bundle, @clamps) }

// Where some acts lead from here, or none if they couldn't have been done.
pub fn Stage.after(self, acts: [Act]) -> Stage? {
  claim if result is some(stage) { stage.bound() == @bound().after(acts) }

  var stage = self
  for act in acts {
    if not stage.go_through(act) { return none }
  }

  stage
}

fn Stage.go_through(edit self, act: Act) -> Bool {
  claim if result { @bound() == (old self).bound().then(act) }

  match act {
    :fold(crease, way, _) => {
      if not (@clamps.is_empty() and crease.is_sound()) { return false }
      @stack = @stack.folded_along(crease, way) else return false
    }
    :open => {
      var bundle = copy @stack.bundle
      if not @clamps.is_empty() or bundle.unfold() is none { return false }
      @stack = Stack.of(bundle)
    }
    :clamp(clamp) => {
      is_in_reach = clamp.center.is_in_reach() and clamp.reach.is_in_reach()
      if @clamps.size == most_clamps or not is_in_reach { return false }
      @clamps.push(clamp)
    }
    :unclamp(number, _) => {
      if number >= @clamps.size { return false }
      _ = @clamps.remove(number)
    }
    :stay(stay) =>
      return stay.waterlines.has(stay.deepest) and stay.waterlines.all(it => it.is_sound())
    :air(moments) => return 0 < moments < longest_airing
  }

  true
}
