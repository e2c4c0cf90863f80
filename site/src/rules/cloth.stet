// A cloth: how it's folded and clamped, and the dye in it. The rest of the program can change one
// only through these methods, so the rules here hold whatever it does.
import ./bundle { Bundle, Fold, Way }
import ./clamp { Clamp }
import ./crease { Crease }
import ./dye { Bath, Dye, regions_keep_their_totals, total_in }
import ./paths { Binding, Paths }
import ./weave { Weave }

const cells_surveyed_each_step = 1200

// The paths take a while to find, so they're kept until the folds or the clamps change.
pub type Cloth {
  pub readonly binding: Binding,
  pub readonly dye: Dye,
  paths: Paths = Paths {},
  pub readonly sweeps_backward: Bool = false,
}
  claim @dye.cells.size == @binding.weave.cell_count()
  claim @paths.suit(@binding) and @paths.are_whole(@binding, @paths.surveyed)

pub fn Cloth.new(weave: Weave) -> Cloth {
  claim result.binding.weave == weave
  claim result.binding.bundle.folds.is_empty() and result.binding.clamps.is_empty()
  claim result.dye.rinse == 0 and every cell in result.dye.cells { cell.total() == 0 }

  Cloth {
    binding: Binding { weave, bundle: Bundle.flat(), clamps: [] },
    dye: Dye(weave.cell_count()),
  }
}

// A cloth that was kept from an earlier visit, or none if its parts don't belong together.
pub fn Cloth.restored(take binding: Binding, take dye: Dye, sweeps_backward: Bool) -> Cloth? {
  claim if result is some(cloth) {
    identical(cloth.binding, old binding)
      and identical(cloth.dye, old dye)
      and cloth.sweeps_backward == sweeps_backward
  }

  if dye.cells.size != binding.weave.cell_count() { return none }
  if not binding.clamps.all(it => it.center.is_in_reach() and it.reach.is_in_reach()) {
    return none
  }

  Cloth { binding, dye, sweeps_backward }
}

// Takes the clamps off, and makes a fold if the bundle can take another.
pub fn Cloth.fold(edit self, crease: Crease, way: Way) -> Bool {
  claim identical(@dye, old @dye) and @binding.weave == old @binding.weave
  claim @binding.clamps.is_empty()

  spec before = (old @binding).bundle.folds
  claim result == (before.size < 16)
  claim if result {
    folds = @binding.bundle.folds
    folds.size == before.size + 1
      and folds[..before.size] == before
      and folds[before.size].crease == crease
      and folds[before.size].way() == way
  } else {
    @binding.bundle.folds == before
  }

  @set_clamps([])
  @binding.bundle.fold(crease, way)
}

// Takes the clamps off, and opens the last fold.
pub fn Cloth.unfold(edit self) -> Fold? {
  claim identical(@dye, old @dye) and @binding.weave == old @binding.weave
  claim @binding.clamps.is_empty()
  claim @binding.bundle.folds
    == (old @binding).bundle.folds[..max(old @binding.bundle.folds.size - 1, 0)]

  @set_clamps([])
  @binding.bundle.unfold()
}

pub fn Cloth.set_clamps(edit self, take clamps: List<Clamp>) {
  claim identical(@dye, old @dye) and identical(@binding, Binding { ..old @binding, clamps })

  @paths = Paths {}
  @binding.clamps = clamps
}

// Whether all the paths have been found since the folds or the clamps last changed.
pub fn Cloth.is_ready(self) -> Bool { @paths.surveyed == @dye.cells.size }

// Lets a moment pass, with the cloth in a bath or in the air. No dye moves until the cloth is
// ready, so the first steps after a change are spent on that. Returns whether any dye moved.
pub fn Cloth.step(edit self, bath: Bath) -> Bool {
  claim identical(@binding, old @binding)
  claim @is_ready() or identical(@dye, old @dye)

  // A moment in which no dye moves leaves no mark, so a plan loses nothing by leaving it out.
  claim result or (identical(@dye, old @dye) and @sweeps_backward == old @sweeps_backward)

  // So the wait does end, and is at most 55 steps for the finest cloth.
  claim @is_ready() or @paths.surveyed >= old @paths.surveyed + 1200

  // Dye leaves the vat only during a dip, and reaches the rinse only during a rinse.
  claim (bath is :vat(_) or @dye.vat == old @dye.vat)
    and (bath is :rinse(_) or @dye.rinse == old @dye.rinse)

  // None goes back, so neither tub carries dye from one cell to another.
  claim @dye.vat <= old @dye.vat and @dye.rinse >= old @dye.rinse

  // A dip does take dye, if a free, dry cell on one of the bundle's faces is under the surface.
  claim every k in 0..@dye.cells.size {
    is_dipped =
      @binding.is_free(k) and @binding.is_on_a_face(k) and bath.covers(@binding.position_of(k))
    can_draw = @is_ready() and (old @dye).has_dye_to_give() and (old @dye).cells[k].wet == 0
    if bath is :vat(_) and is_dipped and can_draw { @dye.vat < old @dye.vat }
  }

  // Blue lasts.
  claim every k in 0..@dye.cells.size { @dye.cells[k].blue >= (old @dye).cells[k].blue }

  // Air reaches no cell that's buried, clamped or under the surface.
  claim every k in 0..@dye.cells.size {
    @dye.cells[k].blue == (old @dye).cells[k].blue
      or (@binding.is_exposed(k) and not bath.covers(@binding.position_of(k)))
  }

  // No dye enters or leaves a clamped cell.
  claim every k in 0..@dye.cells.size {
    if @binding.is_clamped(k) { @dye.cells[k].total() == (old @dye).cells[k].total() }
  }

  // A region keeps exactly its dye, unless the liquid is at one of its exposed cells, or a free
  // cell in it touches a free cell outside. So being under the surface gives a buried cell nothing.
  claim every region: Set<Int> {
    if @binding.seals(region) and @is_clear_of(bath, region) {
      total_in(@dye.cells, region) == total_in((old @dye).cells, region)
    }
  }

  @paths.survey(@binding, cells_surveyed_each_step)
  if not @is_ready() { return false }
  has_met_the_bath = @dye.expose(@paths.openings, bath)

  // Without these steps, the claim about regions takes over a minute to prove.
  proof regions_keep_their_totals((old @dye).cells, @dye.cells)
  prove every region: Set<Int> {
    if @is_clear_of(bath, region) {
      total_in(@dye.cells, region) == total_in((old @dye).cells, region)
    }
  }

  prove every region: Set<Int> {
    if @binding.seals(region) {
      every link in @paths.links { region.has(link.from) == region.has(link.to) }
    }
  }

  has_seeped = @dye.seep(@paths.links, @sweeps_backward)
  has_moved = @dye.take_up() or has_seeped or has_met_the_bath
  if has_moved { @sweeps_backward = not @sweeps_backward }
  has_moved
}

spec fn Cloth.is_clear_of(self, bath: Bath, region: Set<Int>) -> Bool {
  every k in 0..@dye.cells.size {
    not (region.has(k) and @binding.is_exposed(k) and bath.covers(@binding.position_of(k)))
  }
}
