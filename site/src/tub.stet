// The two tubs, and the bath that each gives a cloth.
import ./plane { Line }
import ./rules/crease { Crease }
import ./rules/dye { Bath }

pub type Tub = vat | rinse

pub fn Tub.bath(self, waterline: Line) -> Bath { @bath_at(waterline.to_crease()) }

pub fn Tub.bath_at(self, waterline: Crease) -> Bath {
  match self {
    :vat => :vat(waterline)
    :rinse => :rinse(waterline)
  }
}
