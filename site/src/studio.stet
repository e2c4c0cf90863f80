// The whole dye house. Left alone, its dyer makes one recipe after another.
import random { Rng }
import shading { Vec2, mix, vec2 }
import ./bench { Bench }
import ./changes { Change }
import ./dyer { Dyer }
import ./gesture { Gesture, Tool, fingertip, is_on_bundle }
import ./kept { Kept }
import ./layout { Layout }
import ./piece { Piece }
import ./plane { easing }
import ./recipes { Recipe }
import ./remake { Remake }
import ./rules/dye { dye_rate }
import ./rules/weave { Across, Weave }
import ./swapping { Bolt, can_be_put_away, swap_in }
import ./techniques { Technique }
import ./washing { Washing }
import ./water { Water }

pub const step_seconds: F32 = 1.0 / dye_rate

// What the dyer turns to once the steps in hand are done.
pub type Job =
  | technique(Technique)
  | new_cloth
  | recipe(Recipe)
  | take_down(id: u32)
  | remake(Remake)

// `peek` is how clearly the board shows the inside of a bundle that's away from it, from 0.0 to
// 1.0. `is_touched` says that a person has pressed the cloth or asked for something on this visit.
pub type Studio {
  pub readonly layout: Layout,
  pub readonly bench: Bench,
  pub readonly washing: Washing,
  pub readonly dyer: Dyer = Dyer([:pause(2.5)]),
  pub readonly water: Water = Water(),
  pub readonly is_showing_recipes: Bool = true,
  pub readonly is_touched: Bool = false,
  pub readonly time: F32 = 0,
  pub readonly peek: F32 = 0,
  pub is_peek_wanted: Bool = true,
  pub readonly gesture: Gesture? = none,
  pub readonly recipe_in_hand: Recipe? = none,
  pub readonly remake: Remake? = none,
  next_recipe: Recipe = :snow_flowers,
  jobs: List<Job> = [],
  next_corner: Int = 0,
  bolt: Bolt,
  rng: Rng,
}

// A person's pieces go back where they were. If that leaves the board free, it has the last of the
// samples and the dyer begins. The other samples hang on any spare pegs.
pub fn Studio.new(
  take samples: List<Piece>,
  across: Across,
  aspect: F32,
  seed: u32,
  take kept: Kept = Kept {},
) -> Studio {
  Kept { line, board, .. } = take kept
  on_board = board else samples.pop() else Piece(Weave { across, seed })
  var pieces = line + samples + [on_board]
  for number, edit piece in pieces { piece.id = u32(number + 1) }
  (layout, last_id) = (Layout(aspect), u32(pieces.size))
  bench = Bench(pieces.pop() else never, layout)
  var studio = Studio {
    layout,
    bench,
    washing: Washing(pieces, layout),
    bolt: Bolt(across, last_id),
    rng: random.new(seed),
  }

  if studio.bench.piece.owner is :person { studio.stop_dyer() }
  studio
}

// A bundle that's being carried moves with the tubs, so that it stays at the same depth.
pub fn Studio.resize(edit self, aspect: F32) {
  before = replace(edit @layout, Layout(aspect))
  shift = vec2(@layout.vat.left - before.vat.left, @layout.rim() - before.rim())
  if edit @bench.hand is some(hand) {
    hand.goal += shift
    @bench.pose.at += shift
  }
}

// ## What a person asks for

pub fn Studio.ask(edit self, job: Job) {
  // No request is dropped, and none makes the dyer forget an order that was waiting.
  claim @jobs.last() == job
  claim job is :recipe(_) or @has_orders()
  claim if not (old self).is_making_a_recipe() {
    @jobs == (old @jobs).filter(it => it is not :recipe(_)) + [job]
  }

  @interrupt_recipe()
  @jobs.push(job)
  @is_touched = true
}

// The plan is copied now, so it doesn't matter what happens to its piece while this waits.
pub fn Studio.make_again(edit self, last_step: Size? = none, changes: Map<Size, Change> = Map()) {
  // Whatever the changes, they alter no piece that's already there. Only a drag may be called off.
  claim identical(@washing, old @washing)
  claim old @gesture is not none or identical(@bench.piece, old @bench.piece)

  if Remake.of(@bench.piece, last_step, changes: changes) is some(remake) { @ask(:remake(remake)) }
}

pub fn Studio.show_recipes(edit self) {
  @stop_dyer()
  @is_showing_recipes = true
  @is_touched = true
}

// The dyer finishes any recipe that's in hand, and doesn't go on to the next.
pub fn Studio.stay_on_this_piece(edit self) {
  if @is_showing_recipes and @recipe_in_hand is none { @stop_dyer() }
  @is_showing_recipes = false
}

// Orders wait their turn, but nobody should have to wait for a whole recipe.
pub fn Studio.interrupt_recipe(edit self) {
  claim not @is_showing_recipes and @recipe_in_hand is none
  claim every job in @jobs { job is not :recipe(_) }

  if @is_making_a_recipe() { @stop_dyer() }
  @jobs.retain(job => job is not :recipe(_))
}

fn Studio.is_making_a_recipe(self) -> Bool { @is_showing_recipes or @recipe_in_hand is not none }

// Whether anything that was asked for is in hand or waiting. A recipe isn't an order.
pub fn Studio.has_orders(self) -> Bool {
  @remake is not none
    or @jobs.any(job => job is not :recipe(_))
    or not (@dyer.steps.is_empty() or @is_making_a_recipe())
}

fn Studio.has_work(self) -> Bool {
  @is_making_a_recipe() or @remake is not none or not (@dyer.steps.is_empty() and @jobs.is_empty())
}

pub fn Studio.stop_dyer(edit self) {
  claim @remake is none and @jobs.is_empty()

  @cancel_gesture()
  (@dyer, @jobs, @recipe_in_hand, @is_showing_recipes) = (Dyer([]), [], none, false)
  @remake = none
  @bench.let_go()
}

// A press on the bundle stops the dyer, and one on the line asks for that piece back. If there was
// work to stop, or the bundle is off the board, the tool waits for a drag of more than `slip`.
pub fn Studio.press(edit self, place: Vec2, tool: Tool, slip: F32 = fingertip) {
  @cancel_gesture()
  if is_on_bundle(place, @bench) {
    needs_a_drag = @has_work() or @bench.is_away
    @stop_dyer()
    @gesture = if needs_a_drag {
      Gesture.touch(tool, place, slip, @bench)
    } else {
      Gesture.begin(tool, place, edit @bench)
    }

    @is_touched = true
  } else if @washing.id_at(place) is some(id) {
    @ask(:take_down(id))
  }
}

pub fn Studio.drag(edit self, place: Vec2) {
  if edit @gesture is some(gesture) { gesture.drag(place, edit @bench, @layout) }
}

pub fn Studio.release(edit self) {
  if @gesture.take() is some(gesture) { gesture.release(edit @bench) }
}

pub fn Studio.cancel_gesture(edit self) {
  if @gesture.take() is some(gesture) { gesture.cancel(edit @bench) }
}

// A tap that stops the dyer leaves the piece, and the way that it's held, just as Escape would.
pub proof fn a_tap_only_stops(studio: Studio, place: Vec2, tool: Tool, slip: F32) {
  require is_on_bundle(place, studio.bench) and studio.gesture is none
  require studio.is_making_a_recipe()
    or studio.remake is not none
    or not studio.dyer.steps.is_empty()
    or not studio.jobs.is_empty()
  claim identical(studio.tapped(place, tool, slip), Studio { ..studio.escaped(), is_touched: true })
}

fn Studio.tapped(self, place: Vec2, tool: Tool, slip: F32) -> Studio {
  var studio = self
  studio.press(place, tool, slip: slip)
  studio.release()
  studio
}

fn Studio.escaped(self) -> Studio {
  var studio = self
  studio.stop_dyer()
  studio
}

// ## Moving on

pub fn Studio.step(edit self) {
  // Air it meets neither tub, picks nothing up, and leaves every order behind it waiting.
  spec begins = (old self).is_about_to_air()
  spec airs = begins or (old self).is_airing_quickly()
  claim if airs {
    @bench.piece.is_only_aired_since(old @bench.piece)
      and @jobs == (old @jobs)[(if begins { 1 } else { 0 })..]
      and (@dyer.steps.is_empty() or @is_airing_quickly())
  }

  @time += step_seconds
  are_hands_free = @gesture is none and @bench.hand is none and @bench.flap is none
  if are_hands_free and @dyer.steps.is_empty() and @remake is none { @begin_next_job() }

  // Without this step, the claim takes half a minute to prove.
  prove if airs {
    @is_airing_quickly() and identical(@bench.piece, old @bench.piece)
  }

  if edit @remake is some(remake) {
    @bench.move(@layout, step_seconds)
    if remake.work(edit @bench, @layout) { @remake = none }
  } else {
    @dyer.work(edit @bench, @layout, step_seconds)
    @bench.step(@layout, step_seconds)
  }

  @washing.step(@layout, step_seconds)
  @water.step(@bench, @layout, step_seconds)

  is_over_a_tub = @bench.hand is not none and @layout.tub_under(@bench.pose.at) is not none
  is_peeking = is_over_a_tub and @is_peek_wanted
  @peek = mix(@peek, if is_peeking { 1 } else { 0 }, easing(8, step_seconds))
}

spec fn Studio.is_about_to_air(self) -> Bool {
  @jobs.first() is some(:technique(:air)) and @dyer.steps.is_empty() and @is_undisturbed()
}

spec fn Studio.is_airing_quickly(self) -> Bool { @dyer.steps == [:air] and @is_undisturbed() }

spec fn Studio.is_undisturbed(self) -> Bool {
  @gesture is none and @bench.hand is none and @bench.flap is none and @remake is none
}

fn Studio.begin_next_job(edit self) {
  @recipe_in_hand = none
  if @jobs.is_empty() and @is_showing_recipes { @jobs.push(:recipe(@next_recipe)) }
  if @jobs.is_empty() { return }
  if @jobs[0] is not :technique(_) {
    @work_toward_hanging()
    if not can_be_put_away(@bench.piece) { return }
  }

  match @jobs.remove(0) {
    :technique(technique) => {
      @dyer = Dyer(technique.steps(@bench.piece, @next_corner))
      @bench.worker = :person
      if technique.moves_on_a_corner(@bench.piece) { @next_corner += 1 }
    }
    :new_cloth => @lay_white_cloth(@bolt.new_weave(edit @rng))
    :take_down(id) => if @washing.take_down(id) is some(hung) {
      swap_in(hung, edit @bench, edit @washing, @layout)
    }
    :remake(remake) => {
      @lay_white_cloth(remake.weave)
      @bench.piece.note_work_by(:person)
      @remake = remake
    }
    :recipe(recipe) => {
      @lay_white_cloth(@bolt.new_weave(edit @rng))
      @dyer = Dyer([:pause(0.8)] + recipe.steps(edit @rng) + [:pause(4)])
      (@recipe_in_hand, @next_recipe) = (recipe, Recipe.all[(Int(recipe) + 1) % Recipe.all.size])
    }
  }
}

// A dyed piece is opened and aired before it's hung up. Nobody wants to wait for that, so this
// gives it a second moment of air for each one that passes.
fn Studio.work_toward_hanging(edit self) {
  if @bench.piece.taken() == 0 { return }
  if @bench.piece.is_open() { @bench.piece.step(:air) } else { @dyer = Dyer([:unfold]) }
}

fn Studio.lay_white_cloth(edit self, weave: Weave) {
  swap_in(@bolt.cut(weave, @layout), edit @bench, edit @washing, @layout)
}
