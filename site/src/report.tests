import ./rules/weave { Weave }
import ./recipes
import ./steps { Step }
import ./test_folds { corners_to_the_middle }

test "the ledger follows the dye from green to blue to the rinse, and always adds up" {
  var piece = Piece(Weave { across: 10, seed: 1 }), ledgers = List<Ledger>()
  for step in [recipes.dip_all(1), Step.air(6), recipes.rinse()] {
    step.rush(edit piece)
    ledgers.push(Ledger.of(piece))
  }

  [dipped, aired, rinsed] = ledgers else panic("three steps")

  // A soaked cloth holds a 28th of the vat's 50 grams, and its fibers have taken up some more.
  expect 50_000 / 28 < dipped.taken < 3000
  expect dipped == Ledger { taken: dipped.taken, green: dipped.taken }
  expect aired == Ledger { taken: dipped.taken, blue: dipped.taken }
  expect rinsed.rinse > 0 and rinsed.blue + rinsed.rinse == rinsed.taken == dipped.taken
}

test "a drag is told that it asks for too many panels, for just as long as it does" {
  var piece = Piece(Weave { across: 32, seed: 1 })
  lines = corners_to_the_middle(4)
  for line in lines[..15] { expect piece.fold(line, :up) }
  var studio = Studio([piece], 32, 1.9, 1)
  middle = studio.bench.pose.to_room(vec2(0.5, 0.5))
  corner = studio.bench.pose.to_room(lines[15].at * 2 - 0.5)
  studio.press(corner, :fold(:up))

  // These ask for the last corner, for no fold, and for a crease that misses the bundle.
  var said = List<Text?>()
  for to in [middle, corner, corner.mix(middle, -0.2), middle] {
    studio.drag(to)
    said.push(Report.of(studio).activity)
  }

  expect said
    == ["The bundle won't take that fold.", none, none, "The bundle won't take that fold."]
  studio.release()
  expect Report.of(studio).activity is none and studio.bench.piece.stack.bundle.folds.size == 15
}
