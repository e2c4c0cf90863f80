import ./recipes
import ./rules/weave { Weave }
import ./steps { Step }

test "the ledger follows the dye from green to blue to the rinse, and always adds up" {
  var piece = Piece(Weave { across: 10, seed: 1 }), ledgers = List<Ledger>()
  for step in [recipes.dip_all(1), Step.pause(6), recipes.rinse()] {
    step.rush(edit piece)
    ledgers.push(Ledger.of(piece))
  }

  [dipped, aired, rinsed] = ledgers else panic("three steps")

  // A soaked cloth holds a 28th of the vat's 50 grams, and its fibers have taken up some more.
  expect 50_000 / 28 < dipped.taken < 3000
  expect dipped == Ledger { taken: dipped.taken, green: dipped.taken }
  expect aired == Ledger { taken: dipped.taken, blue: dipped.taken }
  expect rinsed.rinse > 0 and rinsed.blue + rinsed.rinse == rinsed.taken == dipped.taken
}
