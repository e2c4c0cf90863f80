// What has been done to a piece, in enough detail to do it again and get the same dye in every
// cell.
import ./acts { Act, Bound, Stay }
import ./outline { Outline }
import ./plane { Line }
import ./rules/bundle { Way }
import ./rules/clamp { Clamp }
import ./rules/crease { Crease }
import ./rules/dye { Bath, dye_rate, supply_per_cell }
import ./rules/paths { Binding }
import ./stage { Stage }
import ./tub { Tub }

const most_steps = 200
const most_moments_in_tubs = 10 * 60 * dye_rate

// Only a `whole` plan goes on being written. A piece from before there were plans has a `missing`
// one.
pub type Standing = whole | stopped | missing

// `revision` changes whenever the acts do.
pub type Plan {
  pub readonly acts: List<Act> = [],
  pub readonly standing: Standing = :whole,
  pub readonly revision: Int = 0,
  is_in_liquid: Bool = false,
}
  claim @acts.sum(moments_in_a_tub) <= 10 * 60 * 60

pub fn Plan.new() -> Plan { Plan {} }

// A plan that was kept from an earlier visit, with a piece that's now bound like this. It's missing
// unless it could have been that piece's.
pub fn Plan.restored(take acts: List<Act>, standing: Standing, binding: Binding) -> Plan {
  claim result.suits(binding)
  claim result.standing is :missing or (result.acts == old acts and result.standing == standing)

  missing = Plan { standing: :missing }
  supply = binding.weave.cell_count() * supply_per_cell
  if standing is :missing
      or step_ends(acts).size > most_steps
      or acts.sum(moments_in_a_tub) > most_moments_in_tubs
      or acts.any(act => act is :stay(stay) and stay.green > supply) {
    return missing
  }

  end = Stage.flat().after(acts) else return missing
  is_reached = end.stack.bundle == binding.bundle and end.clamps == binding.clamps
  if is_reached or standing is :stopped { Plan { acts, standing } } else { missing }
}

fn moments_in_a_tub(act: Act) -> Int {
  if act is :stay(stay) { stay.waterlines.size } else { 0 }
}

// ## What the claims mean

spec fn end_of(acts: [Act]) -> Bound { Bound {}.after(acts) }

// Whether a plan, if it's whole, leads from a flat cloth to just these folds and blocks.
pub spec fn Plan.suits(self, binding: Binding) -> Bool {
  @standing is not :whole or end_of(@acts) == Bound.of(binding.bundle, binding.clamps)
}

// Whether a plan has the same stays and airings as before, with the same acts ahead of each.
pub spec fn Plan.dyes_as(self, before: Plan) -> Bool {
  (every k in 0..before.acts.size {
    if before.acts[k] is :stay(_) | :air(_) {
      k < @acts.size and @acts[..k + 1] == before.acts[..k + 1]
    }
  })
    and (every k in 0..@acts.size {
      if @acts[k] is :stay(_) | :air(_) { k < before.acts.size and before.acts[k] == @acts[k] }
    })
}

// Whether a plan is as it was before, but for one more moment in a bath.
pub spec fn Plan.has_gained(self, bath: Bath, before: Plan) -> Bool {
  last = @acts.last() else return false
  earlier = @acts[..@acts.size - 1]
  is_new = earlier == before.acts
  goes_on = before.acts.size == @acts.size and earlier == before.acts[..earlier.size]
  match (last, before.acts.last()) {
    (:air(moments), previous) => bath is :air
      and ((is_new and moments == 1)
        or (goes_on and previous is some(:air(had)) and moments == had + 1))
    (:stay(stay), previous) => stay.waterlines.last() is some(waterline)
      and bath == stay.tub.bath_at(waterline)
      and ((is_new and stay.waterlines == [waterline])
        or (goes_on
          and previous is some(:stay(had))
          and had.tub == stay.tub
          and stay.waterlines == had.waterlines + [waterline]))
    else => false
  }
}

// ## The steps that a person reads

// Each step is a run of acts, whose last says what kind of step it is. This gives where they end.
pub fn step_ends(acts: [Act]) -> List<Size> {
  var ends = List<Size>()
  for k, act in acts {
    if act is :air(moments) and moments < dye_rate { continue }
    if ends.last() is some(end) and are_one_step(acts[end - 1], act) { _ = ends.pop() }
    ends.push(k + 1)
  }

  ends
}

table are_one_step(first: Act, second: Act) -> Bool {
  :open              | :open              => true
  :unclamp(_, false) | :unclamp(_, false) => true
  :unclamp(_, true)  | :unclamp(_, true) or :fold(_, _, _) or :open => true
  _                  | _                  => false
}

// How many of the acts came before the dye last stopped. Only those after it can be struck out.
pub fn Plan.lasting(self) -> Size {
  last = @acts.find_last_where(act => act is :stay(_) | :air(_)) else return 0
  last + 1
}

// ## Writing it

pub fn Plan.note_fold(edit self, crease: Crease, way: Way, layers: Int) {
  if @standing is :whole { @add(:fold(crease, way, layers)) }
}

pub fn Plan.note_opening(edit self) {
  if @standing is not :whole { return }
  if @acts.last() is some(:fold(_, _, _)) { @strike_out(@acts.size - 1) } else { @add(:open) }
}

pub fn Plan.note_clamp(edit self, clamp: Clamp) {
  if @standing is :whole { @add(:clamp(clamp)) }
}

// One of the `count` blocks comes off.
pub fn Plan.note_unclamp(edit self, number: Size, count: Size, for_a_flap: Bool) {
  if @standing is not :whole { return }
  at = idle_clamping(@acts, number, count) else return @add(:unclamp(number, for_a_flap))
  @strike_out(at)
}

// Where the acts put on one of the `count` blocks that they end with, unless dye has moved since.
fn idle_clamping(acts: [Act], number: Size, count: Int) -> Size? {
  decreases acts.size
  claim if result is some(at) {
    at < acts.size and every k in at..acts.size { acts[k] is :clamp(_) | :unclamp(_, _) }
  }

  claim if result is some(at) and number < count and count == end_of(acts).clamps.size {
    end_of(acts[..at] + acts[at + 1..]) == end_of(acts).then(:unclamp(number, false))
  }

  last = try acts.last()
  earlier = acts[..acts.size - 1]
  match last {
    :clamp(_) if number == count - 1 => earlier.size
    :clamp(_) => idle_clamping(earlier, number, count - 1)
    :unclamp(older, _) if older <= number => idle_clamping(earlier, number + 1, count + 1)
    else => none
  }
}

// A moment in which the air has changed the dye.
pub fn Plan.note_air(edit self) {
  claim @standing is not :whole or @has_gained(:air, old self)
  claim @standing is not :whole or (old @standing is :whole and end_of(@acts) == end_of(old @acts))

  if @standing is not :whole { return }
  some(:air(moments)) = @acts.last() else return @add(:air(1))
  longer = Act.air(moments + 1)
  _ = @acts.pop()
  @add(longer)
}

// A moment in a tub.
pub fn Plan.note_liquid(edit self, tub: Tub, waterline: Crease, outline: Outline, green: Size) {
  claim @standing is not :whole or @has_gained(tub.bath_at(waterline), old self)
  claim @standing is not :whole or (old @standing is :whole and end_of(@acts) == end_of(old @acts))

  if @standing is not :whole { return }
  if @acts.sum(moments_in_a_tub) == most_moments_in_tubs {
    @standing = :stopped
    return
  }

  if @is_in_liquid and edit @acts.last() is some(:stay(stay)) and stay.tub == tub {
    stay.waterlines.push(waterline)
    if Depth.of(waterline, outline).is_past(Depth.of(stay.deepest, outline)) {
      stay.deepest = waterline
    }

    @revision += 1
  } else {
    @add(:stay(Stay { tub, waterlines: [waterline], deepest: waterline, green }))
  }

  @is_in_liquid = true
}

// Any stay in the liquid is over, even if the air then has nothing to do.
pub fn Plan.note_lifting(edit self) { @is_in_liquid = false }

fn Plan.add(edit self, take act: Act) {
  proved require @acts.sum(moments_in_a_tub) + moments_in_a_tub(act) <= most_moments_in_tubs

  @acts.push(act)
  @revision += 1
  if step_ends(@acts).size <= most_steps { return }
  _ = @acts.pop()
  @standing = :stopped
}

fn Plan.strike_out(edit self, at: Size) {
  _ = @acts.remove(at)
  @revision += 1
}

// ## How deep a bundle hangs

// How far its lowest point is `under` a waterline, and how `tall` it is that way up.
pub data Depth { under: F32, tall: F32 }

pub fn Depth.of(waterline: Crease, outline: Outline) -> Depth {
  Line { at, toward_flap: down } = Line.of(waterline)
  under = outline.reach(at, down)
  Depth { under, tall: under + outline.reach(at, -down) }
}

pub fn Depth.is_all(self) -> Bool { @under >= @tall }

// A bundle that's all under is deeper than one that sticks out, however long that one hangs.
fn Depth.is_past(self, other: Depth) -> Bool {
  if @is_all() == other.is_all() { @under > other.under } else { @is_all() }
}
