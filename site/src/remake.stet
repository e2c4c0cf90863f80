// Follows a plan on a new cloth, a moment at a time. The bundle stays on the board, where it's
// given the same waterlines as before, and gets no air but the plan's.
import ./acts { Act, Stay }
import ./bench { Bench }
import ./changes { Change, varied }
import ./layout { Layout }
import ./piece { Piece }
import ./plan { step_ends }
import ./rules/weave { Weave }

// It has its own copy of the acts. `done` of them are over, and `moments` of the next.
pub type Remake {
  pub readonly weave: Weave,
  acts: List<Act>,
  ends: List<Size>,
  done: Size = 0,
  moments: Size = 0,
}

// All of a piece's plan, which has to be whole, or its steps as far as `last_step`, counted from 0.
pub fn Remake.of(piece: Piece, last_step: Size?, changes: Map<Size, Change> = Map()) -> Remake? {
  claim if last_step is none { (result is none) == (piece.plan.standing is not :whole) }
  claim if result is some(remake) {
    remake.weave == piece.cloth.binding.weave
      and (if last_step is none { remake.acts.size == piece.plan.acts.size })
      and every k in 0..remake.acts.size {
        remake.acts[k] == piece.plan.acts[k]
          or (changes.has(k) and piece.plan.acts[k] is :stay(_) | :air(_))
      }
  }

  (acts, ends) = (piece.plan.acts, step_ends(piece.plan.acts))
  if last_step is none and piece.plan.standing is not :whole { return none }
  end = if last_step is some(step) { try ends.get(step) } else { acts.size }
  Remake {
    weave: piece.cloth.binding.weave,
    acts: varied(acts[..end], changes),
    ends: ends.filter(it => it <= end),
  }
}

// The number of the step that's been reached, from 1, and how many there are.
pub fn Remake.progress(self) -> (Int, Int) {
  (min(@ends.count(end => end <= @done) + 1, @ends.size), @ends.size)
}

// Returns whether it has finished.
pub fn Remake.work(edit self, edit bench: Bench, layout: Layout) -> Bool {
  if not bench.is_at_rest(layout) { return false }
  if @done < @acts.size and carry_on(@acts[@done], edit bench, edit @moments) {
    (@done, @moments) = (@done + 1, 0)
  }

  @done == @acts.size and bench.flap is none
}

// Returns whether the act is over. A moment that's spent on finding the contacts doesn't count.
fn carry_on(act: Act, edit bench: Bench, edit moments: Size) -> Bool {
  match act {
    :fold(crease, way, _) => bench.begin_fold_along(crease, way)
    :open => bench.begin_unfold()
    :clamp(clamp) => bench.piece.add_clamp(clamp)
    :unclamp(number, for_a_flap) => bench.piece.remove_clamp(number, for_a_flap: for_a_flap)
    :air(0) | :stay(Stay { waterlines: [], .. }) => {}
    :stay(stay) => {
      bench.piece.step(stay.tub.bath_at(stay.waterlines[moments]))
      if bench.piece.cloth.is_ready() { moments += 1 }
      if moments < stay.waterlines.size { return false }
      bench.piece.lift_out()
    }
    :air(length) => {
      revision = bench.piece.revision
      bench.piece.step(:air)
      if not bench.piece.cloth.is_ready() { return false }
      moments += 1

      // A changed plan may ask for more air than the dye has a use for.
      return moments == length or bench.piece.revision == revision
    }
  }

  true
}
