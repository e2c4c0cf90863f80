// What a person may change in a plan before it's made again, and how that's read from what they
// type.
import ./acts { Act, Stay }
import ./dip { Dip, full_depth }
import ./figures { Figures, Level, Tenths, to_widths }
import ./outline { Outline }
import ./plan { Depth }
import ./plane { Line }
import ./rules/crease { Crease }
import ./rules/dye { dye_rate }
import ./stage { Stage }

pub type Seconds = Tenths where 0 <= it <= 120

// Whatever is none stays as it was.
pub data Change { seconds: Seconds? = none, level: Level? = none }

// What has been typed beside a step, which may not make sense as a change.
pub data Draft { seconds: Text = "", depth: Text = "" }

pub type Refusal = seconds | depth(most: Tenths)

pub fn Refusal.reason(self) -> Text {
  match self {
    :seconds => "Seconds have to be a number from 0 to 120."
    :depth(most) => "A depth has to be a number from 0.1 to {most} cm, which is all of it."
  }
}

// The figure that a step already has is no change, so that it's still repeated exactly.
pub fn Draft.read(self, figures: Figures) -> Change {
  Change { seconds: read_seconds(@seconds, figures), level: read_level(@depth, figures) }
}

fn read_seconds(typed: Str, figures: Figures) -> Seconds? {
  if typed.is_blank() { return none }
  number = number_in(typed) else fail Refusal.seconds
  if number > 0 and Tenths.from_float(number, :half_up) == figures.seconds { return none }
  if not (0 <= number <= 120) { fail Refusal.seconds }
  Seconds.of(rounded(number)) else never
}

fn read_level(typed: Str, figures: Figures) -> Level? {
  some((level, tall)) = figures.depth else return none
  if typed.is_blank() { return none }
  words = typed.trim().lower_ascii()
  var wanted = Level.all_of_it
  if words != "all" and words != "all of it" {
    number = number_in(words) else fail Refusal.depth(tall)
    if not (0.1 <= number < F64(tall.units) / 10 + 0.05) { fail Refusal.depth(tall) }
    wanted = :centimeters(rounded(number))
    if wanted != level and rounded(number) >= tall { wanted = :all_of_it }
  }

  if wanted == level { none } else { wanted }
}

// Some phones have only a comma for a decimal mark, but 1,000 could be a thousand.
fn number_in(typed: Str) -> F64? {
  if typed.trim().cut(',').1?.size == 3 { return none }
  typed.trim().replace(",", ".").to_float()
}

fn rounded(number: F64) -> Tenths { Tenths.from_float(number, :half_up) else never }

// A copy of some acts, with changes to those whose places are given. One that's left out keeps its
// place, and takes no time.
pub fn varied(acts: [Act], changes: Map<Size, Change>) -> List<Act> {
  claim result.size == acts.size
  claim every k in 0..acts.size {
    result[k] == acts[k] or (changes.has(k) and acts[k] is :stay(_) | :air(_))
  }

  List.filled_by(acts.size, k => match (acts[k], changes.get(k)) {
    (:stay(stay), some(change)) if change != Change {} => :stay(held_still(stay, change, acts[..k]))
    (:air(_), some(Change { seconds: some(seconds), .. })) => :air(moments_in(seconds))
    else => acts[k]
  })
}

fn outline_after(acts: [Act]) -> Outline {
  (Stage.flat().after(acts) else panic("a plan can't be followed")).stack.outline
}

fn moments_in(seconds: Seconds) -> Size { seconds.units * dye_rate / 10 }

fn held_still(stay: Stay, change: Change, earlier: [Act]) -> Stay {
  waterline = change.level.map(level => moved_to(level, stay.deepest, outline_after(earlier)))
    else stay.deepest
  moments = change.seconds.map(moments_in) else stay.waterlines.size
  Stay { ..stay, waterlines: List.filled(moments, waterline), deepest: waterline }
}

fn moved_to(level: Level, waterline: Crease, outline: Outline) -> Crease {
  depth = match level {
    :all_of_it => full_depth
    :centimeters(deep) => to_widths(deep) / Depth.of(waterline, outline).tall
  }

  Dip { down: Line.of(waterline).toward_flap, depth, seconds: 0 }.waterline(outline).to_crease()
}
