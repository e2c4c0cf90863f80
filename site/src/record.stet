// A piece as the browser keeps it. A record may hold anything, so it becomes a piece only by way of
// the rules.
import bytes { Bytes }
import ./acts { Act }
import ./piece { Piece }
import ./plan { Plan, Standing }
import ./rules/bundle { Bundle, Fold }
import ./rules/clamp { Clamp }
import ./rules/cloth { Cloth }
import ./rules/dye { Cell, Dye }
import ./rules/paths { Binding }
import ./rules/weave { Weave }
import ./stack { Wrinkle }

// Each kind of dye has its own list, since lists of plain numbers are the quickest to write. A
// record from before there were plans has neither of the last two fields.
pub data Record {
  weave: Weave,
  folds: List<Fold>,
  clamps: List<Clamp>,
  wrinkles: List<Wrinkle>,
  wet: List<Size>,
  green: List<Size>,
  blue: List<Size>,
  loose: List<Size>,
  vat: Size,
  rinse: Size,
  sweeps_backward: Bool,
  acts: List<Act> = [],
  standing: Standing = :missing,
}

pub Record is Bytes

pub fn Record.of(piece: Piece) -> Record {
  (binding, dye) = (piece.cloth.binding, piece.cloth.dye)

  // This runs in the middle of a dip, so it goes through the cells only once.
  zeros = List.filled(dye.cells.size, Size(0))
  var wet = zeros, green = zeros, blue = zeros, loose = zeros
  for k, cell in dye.cells {
    wet[k] = cell.wet
    green[k] = cell.green
    blue[k] = cell.blue
    loose[k] = cell.loose
  }

  Record {
    weave: binding.weave,
    folds: binding.bundle.folds,
    clamps: binding.clamps,
    wrinkles: piece.wrinkles,
    wet,
    green,
    blue,
    loose,
    vat: dye.vat,
    rinse: dye.rinse,
    sweeps_backward: piece.cloth.sweeps_backward,
    acts: piece.plan.acts,
    standing: piece.plan.standing,
  }
}

pub fn Record.to_piece(self) -> Piece? {
  count = @wet.size
  if @green.size != count or @blue.size != count or @loose.size != count { return none }
  cells = List.filled_by(count, k => Cell {
    wet: @wet[k],
    green: @green[k],
    blue: @blue[k],
    loose: @loose[k],
  })

  dye = try Dye.restored(cells, @vat, @rinse)
  binding = Binding { weave: @weave, bundle: try Bundle.restored(@folds), clamps: @clamps }
  plan = Plan.restored(@acts, @standing, binding)
  Piece.restored(try Cloth.restored(binding, dye, @sweeps_backward), @wrinkles, plan)
}

// A piece that comes back from its record's bytes is exactly as it was, cell for cell.
pub proof fn comes_back_as_it_was(piece: Piece) {
  claim if bytes.try_decode<Record>(bytes.encode(Record.of(piece))) is some(record)
      and record.to_piece() is some(back) {
    back.cloth.dye == piece.cloth.dye and back.cloth.binding == piece.cloth.binding
  }
}
