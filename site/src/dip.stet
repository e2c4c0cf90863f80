// How a bundle is to be held in a tub.
import shading { Vec2 }
import ./outline { Outline }
import ./plane { Line }
import ./tub { Tub }

// The depth for all of a bundle. It has some to spare, so that the top edge goes under too.
pub const full_depth: F32 = 1.05

// `down` is the direction in the bundle that goes in first, and `depth` is how much of the bundle
// goes under, where 1.0 is all of it.
pub data Dip { tub: Tub = :vat, down: Vec2, depth: F32, seconds: F32 }

pub fn Dip.waterline(self, outline: Outline) -> Line {
  middle = outline.middle()
  (lowest, highest) = (outline.reach(middle, @down), -outline.reach(middle, -@down))
  Line { at: middle + @down * (lowest + (highest - lowest) * @depth), toward_flap: @down }
}
