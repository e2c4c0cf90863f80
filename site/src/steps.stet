// The things that a dyer does to a cloth.
import shading { Vec2 }
import ./outline { Outline }
import ./piece { Piece }
import ./plane { Line }
import ./rules/bundle { Way }
import ./rules/clamp { Clamp }
import ./rules/crease { Crease }
import ./rules/dye { Bath }

// The dye moves in this many steps a second.
pub const dye_rate = 60

pub type Tub = vat | rinse

pub fn Tub.bath(self, waterline: Line) -> Bath { @bath_at(waterline.to_crease()) }

pub fn Tub.bath_at(self, waterline: Crease) -> Bath {
  match self {
    :vat => :vat(waterline)
    :rinse => :rinse(waterline)
  }
}

// `down` is the direction in the bundle that goes in first, and `depth` is how much of the bundle
// goes under, where 1.0 is all of it.
pub data Dip { tub: Tub = :vat, down: Vec2, depth: F32, seconds: F32 }

pub fn Dip.waterline(self, outline: Outline) -> Line {
  middle = outline.middle()
  (lowest, highest) = (outline.reach(middle, @down), -outline.reach(middle, -@down))
  Line { at: middle + @down * (lowest + (highest - lowest) * @depth), toward_flap: @down }
}

pub type Step =
  | fold(Line, Way)
  | clamp(Clamp)
  | dip(Dip)
  | unfold
  | open_last_fold
  | air(seconds: F32)
  | air_quickly

// Does a step all at once, with nobody watching.
pub fn Step.rush(self, edit piece: Piece) {
  match self {
    :fold(line, way) => _ = piece.fold(line, way)
    :clamp(clamp) => piece.add_clamp(clamp)
    :dip(dip) => leave(edit piece, dip.tub.bath(dip.waterline(piece.stack.outline)), dip.seconds)
    :unfold => {
      while not piece.stack.is_flat() { piece.unfold() }
      piece.remove_clamps()
    }
    :open_last_fold => piece.unfold()
    :air(seconds) => leave(edit piece, :air, seconds)
    :air_quickly => while not piece.air_for(dye_rate) {}
  }
}

fn leave(edit piece: Piece, bath: Bath, seconds: F32) {
  while not piece.cloth.is_ready() { piece.step(bath) }
  for _ in 0..(seconds * dye_rate).to_int_clamped() { piece.step(bath) }
  piece.lift_out()
}
