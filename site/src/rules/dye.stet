// Where the dye is. It's counted in whole units, which only ever move from one place to another.
import ./crease { Crease, Point }
import ./paths { Link, Opening }
import ./weave { Ease, whole_ease }

// The dye moves in this many steps a second.
pub const dye_rate = 60

// A fresh vat holds this much for each cell of the cloth.
pub const supply_per_cell = 1_000_000

// The vat is so much larger than the cloth that a soaked cell holds only this part of its share.
const vat_volume = 28

// The fibers of a cell can take up this much before they have to be aired.
pub const capacity = 60_000

// Fibers hold on to this much liquid, and pass on none until they have more.
const clinging = 500

// Cloth dries more slowly in the damp over a tub, which lets dye climb above the waterline.
const steps_to_dry = 14
const steps_to_dry_over_a_tub = 40

// `wet` is dissolved, and still moves. `green` has been taken up by the fibers. Air turns green to
// `blue`, which lasts, and wet to `loose`, a blue dust that a rinse takes off.
pub data Cell { wet: Size = 0, green: Size = 0, blue: Size = 0, loose: Size = 0 }

pub spec fn Cell.total(self) -> Int { @wet + @green + @blue + @loose }

// The liquid is on the flap's side of the waterline.
pub type Bath = air | vat(waterline: Crease) | rinse(waterline: Crease)

pub spec fn Bath.covers(self, at: Point) -> Bool {
  match self {
    :air => false
    :vat(waterline) | :rinse(waterline) => waterline.exact_depth(at.exact()) > 0
  }
}

pub type Dye { pub readonly cells: List<Cell>, pub readonly vat: Size, pub readonly rinse: Size }
  where cells.size > 0
  // What has been taken from the vat is in the cloth or in the rinse.
  claim @cells.size * supply_per_cell - @vat == @cells.sum(cell => cell.total()) + @rinse
  claim every cell in @cells { cell.is_within_limits() }

// No liquid in the cloth is stronger than a fresh vat, and no fibers hold more than they can.
spec fn Cell.is_within_limits(self) -> Bool {
  @wet <= supply_per_cell / vat_volume and @green <= capacity
}

pub fn Dye.new(cell_count: Size) -> Dye {
  require cell_count > 0
  claim result.cells == List.filled(cell_count, Cell {}) and result.rinse == 0

  Dye { cells: List.filled(cell_count, Cell {}), vat: cell_count * supply_per_cell, rinse: 0 }
}

// Dye that was kept from an earlier visit, or none if it breaks the rules.
pub fn Dye.restored(take cells: List<Cell>, vat: Size, rinse: Size) -> Dye? {
  spec kept = old cells
  claim if result is some(dye) { dye.cells == kept and dye.vat == vat and dye.rinse == rinse }
  claim (result is not none)
    == (kept.size > 0
      and kept.size * supply_per_cell - vat == kept.sum(cell => cell.total()) + rinse
      and every cell in kept { cell.is_within_limits() })

  var missing = cells.size * supply_per_cell - vat - rinse
  for cell in cells {
    missing -= cell.wet + cell.green + cell.blue + cell.loose
    if missing < 0 or cell.wet > supply_per_cell / vat_volume or cell.green > capacity {
      return none
    }
  }

  if cells.is_empty() or missing != 0 { return none }
  Dye { cells, vat, rinse }
}

// Whether the vat has at least a hundredth of its dye left.
pub spec fn Dye.has_dye_to_give(self) -> Bool { 100 * @vat >= @cells.size * supply_per_cell }

// The dye in some of the cells.
pub spec fn total_in(cells: [Cell], region: Set<Int>) -> Int {
  opaque

  range_list(0, cells.size).sum(k => if region.has(k) { cells[k].total() } else { 0 })
}

// A region's total depends only on the totals of its own cells.
pub proof fn regions_keep_their_totals(before: [Cell], after: [Cell]) {
  require after.size == before.size
  claim every region: Set<Int> {
    if every k in 0..before.size { not region.has(k) or after[k].total() == before[k].total() } {
      total_in(after, region) == total_in(before, region)
    }
  }
}

// ## The outside of the bundle

// Lets the vat, the rinse or the air act on each opening for one step. This, `seep` and `take_up`
// each return whether any dye moved.
pub fn Dye.expose(edit self, openings: [Opening], bath: Bath) -> Bool {
  claim result or identical(self, old self)
  claim @cells.size == old @cells.size
  claim every k in 0..@cells.size { @cells[k].blue >= (old @cells)[k].blue }
  claim (bath is :vat(_) or @vat == old @vat) and (bath is :rinse(_) or @rinse == old @rinse)
  claim @vat <= old @vat and @rinse >= old @rinse

  // Only a cell that's open to a bath, and under its surface, gains or loses any dye.
  claim every k in 0..@cells.size {
    @cells[k].total() == (old @cells)[k].total()
      or any opening in openings { opening.cell == k and bath.covers(opening.at) }
  }

  // Dye turns blue only at an opening that's out of the liquid.
  claim every k in 0..@cells.size {
    @cells[k].blue == (old @cells)[k].blue
      or any opening in openings { opening.cell == k and not bath.covers(opening.at) }
  }

  // The vat only gives and the rinse only takes, so neither carries dye from cell to cell.
  claim every k in 0..@cells.size {
    gain = @cells[k].total() - (old @cells)[k].total()
    if bath is :vat(_) { gain >= 0 } else { gain <= 0 }
  }

  // A dry cell that's wide open to the vat draws on it.
  claim if (old self).is_drawn_on_by(openings, bath) { @vat < old @vat }

  strength = @vat / @cells.size / vat_volume

  // The vat is never stronger than when it was fresh, nor so weak that a draw rounds to nothing.
  prove strength <= supply_per_cell / vat_volume and (if @has_dye_to_give() { strength >= 8 })

  var has_moved = false
  for done, opening in openings {
    // The vat only gives.
    invariant @vat <= old @vat

    // Until it does, no cell gets wetter.
    invariant if bath is :vat(_) and @vat == old @vat {
      every k in 0..@cells.size { @cells[k].wet <= (old @cells)[k].wet }
    }

    // So a cell that was thirsty at the start has drawn on it by now.
    invariant if bath is :vat(_) and @vat == old @vat and (old self).has_dye_to_give() {
      every k in 0..done { not (old self).is_thirsty_at(openings[k], bath) }
    }

    edit cell = @cells[opening.cell]
    has_changed = match bath {
      :vat(waterline) if waterline.lifts(opening.at) => {
        drawn = min(cell.draw(strength, opening.ease), @vat)
        cell.wet += drawn
        @vat -= drawn
        drawn > 0
      }
      :rinse(waterline) if waterline.lifts(opening.at) => {
        washed = cell.wash()
        @rinse += washed
        washed > 0
      }
      :vat(_) | :rinse(_) => cell.air(steps_to_dry_over_a_tub)
      :air => cell.air(steps_to_dry)
    }

    if has_changed { has_moved = true }
  }

  has_moved
}

spec fn Dye.is_drawn_on_by(self, openings: [Opening], bath: Bath) -> Bool {
  bath is :vat(_)
    and @has_dye_to_give()
    and any opening in openings { @is_thirsty_at(opening, bath) }
}

spec fn Dye.is_thirsty_at(self, opening: Opening, bath: Bath) -> Bool {
  opening.ease >= whole_ease / 8
    and bath.covers(opening.at)
    and opening.cell < @cells.size
    and @cells[opening.cell].wet == 0
}

// What a cell would draw from liquid of this strength in one step.
fn Cell.draw(self, strength: Size, ease: Ease) -> Size {
  claim result <= max(strength - @wet, 0)
  claim if @wet == 0 and strength >= 8 and ease >= whole_ease / 8 { result > 0 }

  max(strength - @wet, 0) * ease / whole_ease
}

// Returns what the water takes. That includes some of the green, which isn't fast until it's aired.
fn Cell.wash(edit self) -> Size {
  claim @total() + result == (old self).total() and @blue == old @blue
  claim @wet <= old @wet and @green <= old @green

  (wet, loose, green) = (@wet.ceil_div(4), @loose.ceil_div(24), @green.ceil_div(90))
  @wet -= wet
  @loose -= loose
  @green -= green
  wet + loose + green
}

// Returns whether it had anything to turn blue.
fn Cell.air(edit self, drying_steps: Size) -> Bool {
  claim @total() == (old self).total() and @blue >= old @blue
  claim @wet <= old @wet and @green <= old @green

  (fixed, dried) = (min((@green + 6000) / 120, @green), @wet.ceil_div(drying_steps))
  @green -= fixed
  @blue += fixed
  @wet -= dried
  @loose += dried
  fixed > 0 or dried > 0
}

// ## The inside

// Evens out the liquid across each link in turn. Liquid runs ahead in the direction of the sweep,
// so callers alternate it.
pub fn Dye.seep(edit self, links: [Link], is_backward: Bool) -> Bool {
  claim result or identical(self, old self)
  claim @cells.size == old @cells.size and @vat == old @vat and @rinse == old @rinse
  claim every k in 0..@cells.size { @cells[k].blue == (old @cells)[k].blue }
  claim every k in 0..@cells.size {
    @cells[k] == (old @cells)[k] or any link in links { link.from == k or link.to == k }
  }

  claim every region: Set<Int> {
    if every link in links { region.has(link.from) == region.has(link.to) } {
      total_in(@cells, region) == total_in(old @cells, region)
    }
  }

  var has_moved = false
  for k in 0..links.size {
    link = links[if is_backward { links.size - 1 - k } else { k }]
    if even_out(edit @cells, link) { has_moved = true }
  }

  has_moved
}

fn even_out(edit cells: List<Cell>, link: Link) -> Bool {
  claim result or identical(cells, old cells)
  claim cells.sum(cell => cell.total()) == (old cells).sum(cell => cell.total())
  claim cells.size == old cells.size

  // Liquid runs from the wetter cell to the drier, and never past level.
  claim if (old cells)[link.from].wet <= (old cells)[link.to].wet {
    (old cells)[link.from].wet <= cells[link.from].wet <= cells[link.to].wet
  } else {
    (old cells)[link.to].wet <= cells[link.to].wet <= cells[link.from].wet
  }

  claim if every cell in old cells { cell.is_within_limits() } {
    every cell in cells { cell.is_within_limits() }
  }

  claim every k in 0..cells.size {
    cells[k].blue == (old cells)[k].blue
      and (k == link.from or k == link.to or cells[k] == (old cells)[k])
  }

  claim every region: Set<Int> {
    if region.has(link.from) == region.has(link.to) {
      total_in(cells, region) == total_in(old cells, region)
    }
  }

  (from, to) = (cells[link.from].wet, cells[link.to].wet)
  if from <= clinging and to <= clinging { return false }
  flow = (max(from, clinging) - max(to, clinging)) * link.ease / whole_ease
  cells[link.from].wet -= flow
  spec halfway = cells
  cells[link.to].wet += flow
  proof one_cell_differs(old cells, halfway, link.from)
  proof one_cell_differs(halfway, cells, link.to)
  flow != 0
}

proof fn one_cell_differs(before: [Cell], after: [Cell], at: Int) {
  require 0 <= at < before.size and after.size == before.size
  require every k in 0..before.size { k == at or after[k] == before[k] }
  claim every region: Set<Int> {
    gain = if region.has(at) { after[at].total() - before[at].total() } else { 0 }
    total_in(after, region) == total_in(before, region) + gain
  }
}

// The fibers take up dye from the liquid in them, more slowly as they fill. This is what weakens
// the liquid as it travels.
pub fn Dye.take_up(edit self) -> Bool {
  claim result or identical(self, old self)
  claim @cells.size == old @cells.size and @vat == old @vat and @rinse == old @rinse
  claim every k in 0..@cells.size {
    (cell, before) = (@cells[k], (old @cells)[k])
    cell.total() == before.total() and cell.blue == before.blue
  }

  var has_moved = false
  for edit cell in @cells {
    if cell.wet == 0 { continue }
    room = max(capacity - cell.green, 0)
    taken = min((cell.wet / 90 + 4) * room / capacity, cell.wet)
    cell.wet -= taken
    cell.green += taken
    if taken > 0 { has_moved = true }
  }

  has_moved
}
