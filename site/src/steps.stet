// The things that a dyer does to a cloth.
import ./dip { Dip }
import ./piece { Piece }
import ./plane { Line }
import ./rules/bundle { Way }
import ./rules/clamp { Clamp }
import ./rules/dye { Bath, dye_rate }

// A `pause` only lets time pass, while `air` hurries the air along until it has nothing more to do.
pub type Step =
  | fold(Line, Way)
  | clamp(Clamp)
  | dip(Dip)
  | unfold
  | open_last_fold
  | pause(seconds: F32)
  | air

// Does a step all at once, with nobody watching.
pub fn Step.rush(self, edit piece: Piece) {
  match self {
    :fold(line, way) => _ = piece.fold(line, way)
    :clamp(clamp) => piece.add_clamp(clamp)
    :dip(dip) => leave(edit piece, dip.tub.bath(dip.waterline(piece.stack.outline)), dip.seconds)
    :unfold => {
      while not piece.stack.is_flat() { piece.unfold() }
      piece.remove_clamps()
    }
    :open_last_fold => piece.unfold()
    :pause(seconds) => leave(edit piece, :air, seconds)
    :air => while not piece.air_for(dye_rate) {}
  }
}

fn leave(edit piece: Piece, bath: Bath, seconds: F32) {
  while not piece.cloth.is_ready() { piece.step(bath) }
  for _ in 0..(seconds * dye_rate).to_int_clamped() { piece.step(bath) }
  piece.lift_out()
}
