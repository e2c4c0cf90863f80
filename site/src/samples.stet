// The pieces that are already finished when the page opens. They're dyed by the same rules as any
// other, on coarser cloth so that they're ready sooner.
import random
import ./piece { Piece }
import ./recipes { Recipe }
import ./rules/weave { Across, Weave }

pub fn dye(recipe: Recipe, across: Across, seed: u32) -> Piece {
  var piece = Piece(Weave { across, seed }), rng = random.new(seed)
  for step in recipe.steps(edit rng) { step.rush(edit piece) }
  piece.remove_clamps()
  piece
}

pub fn for_the_line() -> List<Piece> {
  [dye(:hemp_leaf, 96, 1), dye(:mountain_paths, 112, 2), dye(:moons, 80, 3)]
}

pub fn for_the_board() -> Piece { dye(:rose_window, 160, 4) }
