// The things that can have been done to a piece, as its plan records them.
//
// Time is counted in moments, which are the steps that the dye takes.
import ./rules/bundle { Bundle, Way }
import ./rules/clamp { Clamp }
import ./rules/crease { Crease }
import ./tub { Tub }

// One stay in the liquid, with the waterline at each moment. `green` is the dye that was still
// green when it began.
pub data Stay { tub: Tub, waterlines: List<Crease>, deepest: Crease, green: Size }

// A fold or an opening finds the blocks already off, since they come off first, `for_a_flap`.
// `number` is a block's place among those that are on, and `layers` is the thickness afterward.
pub type Act =
  | fold(crease: Crease, way: Way, layers: Int)
  | open
  | clamp(Clamp)
  | unclamp(number: Size, for_a_flap: Bool)
  | stay(Stay)
  | air(moments: Size)

// ## What the claims mean

// The folds and the blocks that a bundle has.
pub spec data Bound { folds: [(Crease, Way)] = [], clamps: [Clamp] = [] }

pub spec fn Bound.of(bundle: Bundle, clamps: [Clamp]) -> Bound {
  Bound { folds: bundle.folds.map(fold => (fold.crease, fold.way())), clamps }
}

pub spec fn Bound.then(self, act: Act) -> Bound {
  match act {
    :fold(crease, way, _) => Bound { ..self, folds: @folds + [(crease, way)] }
    :open => Bound { ..self, folds: @folds[..max(@folds.size - 1, 0)] }
    :clamp(clamp) => Bound { ..self, clamps: @clamps + [clamp] }
    :unclamp(number, _) if number < @clamps.size => Bound {
      ..self,
      clamps: @clamps[..number] + @clamps[number + 1..],
    }
    else => self
  }
}

pub spec fn Bound.after(self, acts: [Act]) -> Bound {
  decreases acts.size

  if acts.is_empty() { self } else { @after(acts[..acts.size - 1]).then(acts[acts.size - 1]) }
}
