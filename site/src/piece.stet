// The piece of cloth that's being worked on, with all that the page shows of it kept up to date.
import shading { Vec2 }
import ./panels
import ./plan { Plan }
import ./plane { Line, to_point }
import ./rules/bundle { Way }
import ./rules/clamp { Clamp, most_clamps }
import ./rules/cloth { Cloth }
import ./rules/crease { Crease }
import ./rules/dye { Bath, Cell, supply_per_cell }
import ./rules/weave { Weave }
import ./stack { Stack, Wrinkle, most_panels }
import ./thickness

// The oldest wrinkles have relaxed by the time that there are more than this.
const most_wrinkles = 200

pub type Who = dyer | person

// `layers` is the bundle's thickness, and `held` is the dye in all the cells together. `revision`
// changes whenever the opened cloth would look different.
pub type Piece {
  // The studio numbers its pieces, since a sample and a kept copy of it have the same threads.
  pub id: u32 = 0,
  pub readonly cloth: Cloth,
  pub readonly stack: Stack,
  pub readonly owner: Who = :dyer,
  pub readonly layers: Int = 1,
  pub readonly wrinkles: List<Wrinkle> = [],
  pub readonly held: Cell = Cell {},
  pub readonly revision: Int = 0,
  pub readonly plan: Plan = Plan(),
}
  claim is_sum_of(@held, @cloth.dye.cells)
  // The bundle that's drawn is the one that's dyed.
  claim identical(@stack.bundle, @cloth.binding.bundle)
  claim @cloth.binding.clamps.size <= 12
  claim @plan.suits(@cloth.binding)
  // It has no more than 96 panels, and won't have as it's unfolded.
  claim every count in 0..=@stack.bundle.folds.size {
    panels.after(@stack.bundle.folds[..count]).size <= 96
  }

spec fn is_sum_of(sum: Cell, cells: [Cell]) -> Bool {
  sum.wet == cells.sum(cell => cell.wet)
    and sum.green == cells.sum(cell => cell.green)
    and sum.blue == cells.sum(cell => cell.blue)
    and sum.loose == cells.sum(cell => cell.loose)
}

pub fn Piece.new(weave: Weave) -> Piece {
  cloth = Cloth(weave)
  Piece { stack: Stack.of(cloth.binding.bundle), cloth }
}

// A piece of the person's that was kept from an earlier visit, or none if it passes a limit.
pub fn Piece.restored(take cloth: Cloth, wrinkles: [Wrinkle], take plan: Plan) -> Piece? {
  proved require plan.suits(cloth.binding)
  claim if result is some(piece) {
    identical(piece.cloth, old cloth)
      and identical(piece.wrinkles[..], wrinkles)
      and piece.owner is :person
  }

  if cloth.binding.clamps.size > most_clamps or wrinkles.size > most_wrinkles { return none }
  if not wrinkles.all(wrinkle => wrinkle.is_near_the_cloth()) { return none }
  folds = cloth.binding.bundle.folds
  for count in 0..=folds.size {
    invariant every fewer in 0..count { panels.after(folds[..fewer]).size <= 96 }

    so_far = panels.after(folds[..count])
    if so_far.size > most_panels { return none }
    if count < folds.size and not panels.are_crossed_by(so_far, folds[count].crease) { return none }
  }

  stack = Stack.of(cloth.binding.bundle)
  layers = thickness.of(stack.panels, cloth.binding.weave.across)
  Piece { held: add_up(cloth.dye.cells), cloth, stack, owner: :person, layers, wrinkles, plan }
}

// Returns false, and does nothing, if the fold can't be made.
pub fn Piece.fold(edit self, line: Line, way: Way) -> Bool {
  claim identical(@cloth.dye, old @cloth.dye)
  claim if result { @cloth.binding.clamps.is_empty() } else { identical(self, old self) }
  claim if result {
    (folds, before) = (@stack.bundle.folds, (old @stack).bundle.folds)
    folds.size == before.size + 1
      and folds[..before.size] == before
      and folds[before.size].way() == way
  }

  not @stack.is_missed_by(line) and @fold_along(line.to_crease(), way)
}

pub fn Piece.fold_along(edit self, crease: Crease, way: Way) -> Bool {
  claim identical(@cloth.dye, old @cloth.dye) and @plan.dyes_as(old @plan)

  if @stack.folded_along(crease, way) is none { return false }
  @remove_clamps(for_a_flap: true)
  _ = @cloth.fold(crease, way)
  @stack = Stack.of(@cloth.binding.bundle)
  @layers = thickness.of(@stack.panels, @cloth.binding.weave.across)
  @plan.note_fold(crease, way, @layers)
  for wrinkle in @stack.newest_wrinkles() {
    if not @wrinkles.any(other => other.is_same_as(wrinkle)) { @wrinkles.push(wrinkle) }
  }

  @wrinkles.remove_range(0, max(@wrinkles.size - most_wrinkles, 0))
  @revision += 1
  true
}

pub fn Piece.unfold(edit self) {
  spec before = (old @stack).bundle.folds
  claim identical(@cloth.dye, old @cloth.dye) and @cloth.binding.clamps.is_empty()
  claim @stack.bundle.folds == before[..max(before.size - 1, 0)]
  claim @plan.dyes_as(old @plan)

  @remove_clamps(for_a_flap: not @stack.is_flat())
  if @cloth.unfold() is not none { @plan.note_opening() }
  @stack = Stack.of(@cloth.binding.bundle)
  @layers = thickness.of(@stack.panels, @cloth.binding.weave.across)
}

// Once a piece is the person's, it stays theirs.
pub fn Piece.note_work_by(edit self, who: Who) {
  claim identical(self, Piece { ..old self, owner: @owner })
  claim (@owner is :person) == (who is :person or old @owner is :person)

  if who is :person { @owner = :person }
}

pub fn Piece.clamps(self) -> read List<Clamp> { @cloth.binding.clamps }

pub fn Piece.is_open(self) -> Bool { @stack.is_flat() and @clamps().is_empty() }

pub fn Piece.is_fit_to_hang(self) -> Bool { @taken() > 0 and @is_open() and @is_dry() }

// When the clamps run out, the oldest is used again.
pub fn Piece.add_clamp(edit self, clamp: Clamp) {
  spec before = (old @cloth).binding.clamps
  claim identical(@cloth.dye, old @cloth.dye) and identical(@stack, old @stack)
  claim @cloth.binding.clamps == (if before.size < 12 { before[..] } else { before[1..] }) + [clamp]
  claim @plan.dyes_as(old @plan)

  if @clamps().size == most_clamps { @remove_clamp(0) }
  @cloth.set_clamps(@clamps() + [clamp])
  @plan.note_clamp(clamp)
}

pub fn Piece.remove_clamp(edit self, number: Size, for_a_flap: Bool = false) {
  require number < @clamps().size
  spec before = (old @cloth).binding.clamps
  claim identical(@cloth.dye, old @cloth.dye) and identical(@stack, old @stack)
  claim @cloth.binding.clamps == before[..number] + before[number + 1..]
  claim @plan.dyes_as(old @plan)

  count = @clamps().size
  @cloth.set_clamps(@clamps()[..number] + @clamps()[number + 1..])
  @plan.note_unclamp(number, count, for_a_flap)
}

// Takes off the top clamp at a point of the bundle, and returns it.
pub fn Piece.remove_clamp_at(edit self, at: Vec2) -> Clamp? {
  claim identical(@cloth.dye, old @cloth.dye) and identical(@stack, old @stack)

  number = try @clamps().find_last_where(clamp => clamp.covers(to_point(at)))
  removed = copy @clamps()[number]
  @remove_clamp(number)
  removed
}

// `for_a_flap` says that they're only in the way of a fold that's to be made or opened.
pub fn Piece.remove_clamps(edit self, for_a_flap: Bool = false) {
  claim identical(@cloth.dye, old @cloth.dye) and identical(@stack, old @stack)
  claim @cloth.binding.clamps.is_empty() and @plan.dyes_as(old @plan)

  while not @clamps().is_empty() { @remove_clamp(0, for_a_flap: for_a_flap) }

  // This frees the paths, even if there were no clamps.
  @cloth.set_clamps([])
}

pub fn Piece.step(edit self, bath: Bath) {
  // The picture of the dye is sent to the GPU again only if the revision has changed.
  claim @revision > old @revision or identical(@cloth.dye, old @cloth.dye)
  claim identical(@cloth.binding, old @cloth.binding)
  claim every k in 0..@cloth.dye.cells.size {
    @cloth.dye.cells[k].blue >= (old @cloth).dye.cells[k].blue
  }

  // A whole plan leaves out no moment that changed the cloth's dye.
  claim @plan.standing is not :whole
    or @plan.has_gained(bath, old @plan)
    or (@plan.acts == old @plan.acts
      and identical(@cloth.dye, old @cloth.dye)
      and @cloth.sweeps_backward == old @cloth.sweeps_backward)

  if bath is :air { @lift_out() }

  // Air does nothing more to a dry, blue cloth.
  if bath is :air and @cloth.is_ready() and @is_dry() { return }
  green = @held.wet + @held.green
  has_moved = @cloth.step(bath)
  if not @cloth.is_ready() { return }
  match bath {
    :air => if has_moved { @plan.note_air() }
    :vat(waterline) => @plan.note_liquid(:vat, waterline, @stack.outline, green)
    :rinse(waterline) => @plan.note_liquid(:rinse, waterline, @stack.outline, green)
  }

  if not has_moved { return }
  @held = add_up(@cloth.dye.cells)
  @revision += 1
}

// Lets some moments pass in the air, all at once. Returns whether the air has nothing more to do,
// which may leave green that's buried or clamped.
pub fn Piece.air_for(edit self, moments: Size) -> Bool {
  claim @is_only_aired_since(old self)

  // However long it lasts, it turns nothing blue that's buried or clamped.
  claim every k in 0..@cloth.dye.cells.size {
    @cloth.dye.cells[k].blue == (old @cloth).dye.cells[k].blue or @cloth.binding.is_exposed(k)
  }

  // A white or a blue cloth is left as it is, and isn't waited for.
  claim if (old self).is_dry() { result and identical(self, old self) }

  if @is_dry() { return true }
  for _ in 0..moments {
    revision = @revision
    @step(:air)
    if @is_dry() or (@cloth.is_ready() and @revision == revision) { return true }
  }

  false
}

// Whether a piece has the same vat, rinse, folds, blocks and owner as before.
pub spec fn Piece.is_only_aired_since(self, before: Piece) -> Bool {
  @cloth.dye.vat == before.cloth.dye.vat
    and @cloth.dye.rinse == before.cloth.dye.rinse
    and identical(@cloth.binding, before.cloth.binding)
    and @owner == before.owner
}

// Ends a dip or a rinse, for whoever goes on to the next with no air between.
pub fn Piece.lift_out(edit self) { @plan.note_lifting() }

pub fn Piece.is_dry(self) -> Bool {
  claim result == every cell in @cloth.dye.cells { cell.wet == 0 and cell.green == 0 }

  @held.wet == 0 and @held.green == 0
}

fn add_up(cells: [Cell]) -> Cell {
  claim is_sum_of(result, cells)

  var sum = Cell {}
  for cell in cells {
    sum.wet += cell.wet
    sum.green += cell.green
    sum.blue += cell.blue
    sum.loose += cell.loose
  }

  sum
}

// All the dye that the vat had when this piece was white.
pub fn Piece.supply(self) -> Int { @cloth.dye.cells.size * supply_per_cell }

pub fn Piece.taken(self) -> Int {
  claim result == @held.total() + @cloth.dye.rinse

  @supply() - @cloth.dye.vat
}
