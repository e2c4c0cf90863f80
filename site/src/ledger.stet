// A piece's dye, weighed in milligrams.
import ./piece { Piece }
import ./rules/dye { Dye, supply_per_cell }

const milligrams_in_vat = 50_000

// Where the dye that a piece has taken from the vat is now, in milligrams.
pub data Ledger { taken: Int = 0, green: Int = 0, blue: Int = 0, rinse: Int = 0 }

// Running totals are rounded, and not the parts, so that rounding can't make the parts fall short.
pub fn Ledger.of(piece: Piece) -> Ledger {
  spec dye = piece.cloth.dye
  claim result.taken == result.green + result.blue + result.rinse
  claim result.green >= 0 and result.blue >= 0 and result.rinse >= 0
  claim is_weight_of(result.taken, dye.cells.size * supply_per_cell - dye.vat, dye)
  claim is_weight_of(result.green, dye.cells.sum(it => it.wet) + dye.cells.sum(it => it.green), dye)
  claim is_weight_of(result.blue, dye.cells.sum(it => it.blue) + dye.cells.sum(it => it.loose), dye)
  claim is_weight_of(result.rinse, dye.rinse, dye)

  (held, supply) = (piece.held, piece.supply())
  in_cloth = held.wet + held.green + held.blue + held.loose
  green = milligrams(held.wet + held.green, supply)
  cloth = milligrams(in_cloth, supply)
  cloth_and_rinse = milligrams(in_cloth + piece.cloth.dye.rinse, supply)
  Ledger {
    taken: milligrams(piece.taken(), supply),
    green,
    blue: cloth - green,
    rinse: cloth_and_rinse - cloth,
  }
}

// Whether a figure is less than a milligram from the weight of an amount, if a vat holds 50 grams.
spec fn is_weight_of(figure: Int, amount: Int, dye: Dye) -> Bool {
  full_vat = dye.cells.size * supply_per_cell
  (figure * full_vat - amount * 50_000).abs() < full_vat
}

pub fn milligrams(amount: Int, supply: Int) -> Int { amount * milligrams_in_vat / supply }
