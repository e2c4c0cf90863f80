// What has been done to a piece, in enough detail to do it again and get the same dye in every
// cell.
//
// Time is counted in moments, which are the steps that the dye takes.
import ./outline { Outline }
import ./plane { Line }
import ./rules/bundle { Way }
import ./rules/clamp { Clamp }
import ./rules/crease { Crease }
import ./rules/dye { supply_per_cell }
import ./rules/paths { Binding }
import ./stage { Stage }
import ./steps { Tub, dye_rate }

const most_steps = 200
const most_moments_in_tubs = 10 * 60 * dye_rate

// One stay in the liquid, with the waterline at each moment. `green` is the dye that was still
// green when it began.
pub data Stay { tub: Tub, waterlines: List<Crease>, deepest: Crease, green: Size }

// A fold or an opening finds the blocks already off, since they come off first, `for_a_flap`.
// `number` is a block's place among those that are on, and `layers` is the thickness afterward.
pub type Act =
  | fold(crease: Crease, way: Way, layers: Int)
  | open
  | clamp(Clamp)
  | unclamp(number: Size, for_a_flap: Bool)
  | stay(Stay)
  | air(moments: Size)

// Only a `whole` plan goes on being written. A piece from before there were plans has a `missing`
// one.
pub type Standing = whole | stopped | missing

// `revision` changes whenever the acts do.
pub type Plan {
  pub readonly acts: List<Act> = [],
  pub readonly standing: Standing = :whole,
  pub readonly revision: Int = 0,
  moments_in_tubs: Int = 0,
  is_in_liquid: Bool = false,
}

pub fn Plan.new() -> Plan { Plan {} }

// A plan that was kept from an earlier visit, with a piece that's now bound like this. It's missing
// unless it could have been that piece's.
pub fn Plan.restored(take acts: List<Act>, standing: Standing, binding: Binding) -> Plan {
  missing = Plan { standing: :missing }
  moments_in_tubs = acts.sum(moments_in_a_tub)
  supply = binding.weave.cell_count() * supply_per_cell
  if standing is :missing
      or step_ends(acts).size > most_steps
      or moments_in_tubs > most_moments_in_tubs
      or acts.any(act => act is :stay(stay) and stay.green > supply) {
    return missing
  }

  end = Stage.flat().after(acts) else return missing
  is_reached = end.stack.bundle == binding.bundle and end.clamps == binding.clamps
  if is_reached or standing is :stopped {
    Plan { acts, standing, moments_in_tubs }
  } else {
    missing
  }
}

fn moments_in_a_tub(act: Act) -> Int {
  if act is :stay(stay) { stay.waterlines.size } else { 0 }
}

// ## The steps that a person reads

// Each step is a run of acts, whose last says what kind of step it is. This gives where they end.
pub fn step_ends(acts: [Act]) -> List<Size> {
  var ends = List<Size>()
  for k, act in acts {
    if act is :air(moments) and moments < dye_rate { continue }
    if ends.last() is some(end) and are_one_step(acts[end - 1], act) { _ = ends.pop() }
    ends.push(k + 1)
  }

  ends
}

table are_one_step(first: Act, second: Act) -> Bool {
  :open              | :open              => true
  :unclamp(_, false) | :unclamp(_, false) => true
  :unclamp(_, true)  | :unclamp(_, true) or :fold(_, _, _) or :open => true
  _                  | _                  => false
}

// How many of the acts came before the dye last stopped. Only those after it can be struck out.
pub fn Plan.lasting(self) -> Size {
  last = @acts.find_last_where(act => act is :stay(_) | :air(_)) else return 0
  last + 1
}

// ## Writing it

pub fn Plan.note_fold(edit self, crease: Crease, way: Way, layers: Int) {
  if @standing is :whole { @add(:fold(crease, way, layers)) }
}

pub fn Plan.note_opening(edit self) {
  if @standing is not :whole { return }
  if @acts.last() is some(:fold(_, _, _)) { @strike_out(@acts.size - 1) } else { @add(:open) }
}

pub fn Plan.note_clamp(edit self, clamp: Clamp) {
  if @standing is :whole { @add(:clamp(clamp)) }
}

// One of the `count` blocks comes off. Those that have kept no dye out yet are the last of them.
pub fn Plan.note_unclamp(edit self, number: Size, count: Size, for_a_flap: Bool) {
  if @standing is not :whole { return }
  var newer = count - 1 - number
  for k in reverse @lasting()..@acts.size {
    if @acts[k] is not :clamp(_) { continue }
    if newer == 0 { return @strike_out(k) }
    newer -= 1
  }

  @add(:unclamp(number, for_a_flap))
}

// A moment in which the air has changed the dye.
pub fn Plan.note_air(edit self) {
  if @standing is not :whole { return }
  some(:air(moments)) = @acts.last() else return @add(:air(1))
  longer = Act.air(moments + 1)
  _ = @acts.pop()
  @add(longer)
}

// A moment in a tub.
pub fn Plan.note_liquid(edit self, tub: Tub, waterline: Crease, outline: Outline, green: Size) {
  if @moments_in_tubs == most_moments_in_tubs and @standing is :whole { @standing = :stopped }
  if @standing is not :whole { return }
  if @is_in_liquid and edit @acts.last() is some(:stay(stay)) and stay.tub == tub {
    stay.waterlines.push(waterline)
    if Depth.of(waterline, outline).is_past(Depth.of(stay.deepest, outline)) {
      stay.deepest = waterline
    }

    @revision += 1
  } else {
    @add(:stay(Stay { tub, waterlines: [waterline], deepest: waterline, green }))
  }

  if @standing is :whole { @moments_in_tubs += 1 }
  @is_in_liquid = true
}

// Any stay in the liquid is over, even if the air then has nothing to do.
pub fn Plan.note_lifting(edit self) { @is_in_liquid = false }

fn Plan.add(edit self, take act: Act) {
  @acts.push(act)
  @revision += 1
  if step_ends(@acts).size <= most_steps { return }
  _ = @acts.pop()
  @standing = :stopped
}

fn Plan.strike_out(edit self, at: Size) {
  _ = @acts.remove(at)
  @revision += 1
}

// ## How deep a bundle hangs

// How far its lowest point is `under` a waterline, and how `tall` it is that way up.
pub data Depth { under: F32, tall: F32 }

pub fn Depth.of(waterline: Crease, outline: Outline) -> Depth {
  Line { at, toward_flap: down } = Line.of(waterline)
  under = outline.reach(at, down)
  Depth { under, tall: under + outline.reach(at, -down) }
}

pub fn Depth.is_all(self) -> Bool { @under >= @tall }

// A bundle that's all under is deeper than one that sticks out, however long that one hangs.
fn Depth.is_past(self, other: Depth) -> Bool {
  if @is_all() == other.is_all() { @under > other.under } else { @is_all() }
}
