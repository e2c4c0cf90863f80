// The measures that a plan is read in: centimeters and seconds, each to one decimal.
import ./acts { Act }
import ./layout { cloth_size }
import ./outline { Outline }
import ./plan { Depth }
import ./rules/dye { dye_rate }

pub type Tenths = Decimal(1)

pub fn to_centimeters(widths: F32) -> Tenths {
  Tenths.units((widths * cloth_size * 10).round().to_int_clamped())
}

pub fn to_widths(centimeters: Tenths) -> F32 { F32(centimeters.units) / 10 / cloth_size }

fn to_seconds(moments: Size) -> Tenths { Tenths.units((moments * 10 + dye_rate / 2) / dye_rate) }

pub type Level = centimeters(Tenths) | all_of_it

// What can be changed in a step. A stay has its greatest depth, and the bundle's height that way
// up.
pub data Figures { seconds: Tenths, depth: (Level, Tenths)? = none }

pub fn Figures.of(act: Act, outline: Outline) -> Figures? {
  match act {
    :air(moments) => Figures { seconds: to_seconds(moments) }
    :stay(stay) => {
      depth = Depth.of(stay.deepest, outline)
      level: Level = if depth.is_all() {
        :all_of_it
      } else {
        :centimeters(to_centimeters(depth.under))
      }

      Figures {
        seconds: to_seconds(stay.waterlines.size),
        depth: (level, to_centimeters(depth.tall)),
      }
    }
    else => none
  }
}
