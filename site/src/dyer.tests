import random
import ./piece { Piece }
import ./recipes { Recipe }
import ./rules/weave { Weave }

const coarse = Weave { across: 40, seed: 1 }

fn performed(steps: [Step], layout: Layout) -> Bench {
  var bench = Bench(Piece(coarse), layout), dyer = Dyer(steps)
  for _ in 0..90 * 60 {
    if dyer.steps.is_empty() { return bench }
    dyer.work(edit bench, layout, 1.0 / 60)
    bench.step(layout, 1.0 / 60)
  }

  panic("the dyer is stuck")
}

// The plan is what the rules give with no hand, tub or swaying in the way.
test "a recipe that's acted out gives nearly the pattern that was planned" {
  recipe = each(Recipe.all)
  aspect = each(1.9, 0.6)
  var planned = Piece(coarse), rng = random.new(3)
  steps = recipe.steps(edit rng)
  for step in steps {
    // A bundle gets some air while it hangs over the tub before each dip.
    if step is :dip(_) { Step.pause(hovering_seconds).rush(edit planned) }
    step.rush(edit planned)
  }

  made = performed(steps, Layout(F32(aspect))).piece.cloth
  expect made.binding.bundle.folds.is_empty() and made.dye.rinse > 0

  difference =
    List.filled_by(1600, k => (made.dye.cells[k].blue - planned.cloth.dye.cells[k].blue).abs())
  expect difference.sum() < planned.cloth.dye.cells.sum(cell => cell.blue) / 5
}
