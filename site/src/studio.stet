// The whole dye house. It hands what a person does to the gesture or to the dyer's queue, and lets
// time pass for every part.
import shading { Vec2, mix, vec2 }
import ./bench { Bench }
import ./changes { Change }
import ./gesture { Gesture, Tool, fingertip, is_on_bundle }
import ./kept { Kept }
import ./layout { Layout }
import ./piece { Piece }
import ./plane { easing }
import ./queue { Order, Queue }
import ./recipes { Recipe }
import ./remake { Remake }
import ./rules/dye { dye_rate }
import ./rules/weave { Across, Weave }
import ./swapping { Bolt }
import ./washing { Washing }
import ./water { Water }

pub const step_seconds: F32 = 1.0 / dye_rate

// `peek` is how clearly the board shows the inside of a bundle that's away from it, from 0.0 to
// 1.0. `is_touched` says that a person has pressed the cloth or asked for something on this visit.
pub type Studio {
  pub readonly layout: Layout,
  pub readonly bench: Bench,
  pub readonly washing: Washing,
  pub readonly queue: Queue,
  pub readonly water: Water = Water(),
  pub readonly is_touched: Bool = false,
  pub readonly time: F32 = 0,
  pub readonly peek: F32 = 0,
  pub is_peek_wanted: Bool = true,
  pub readonly gesture: Gesture? = none,
  bolt: Bolt,
}

// A person's pieces go back where they were. If that leaves the board free, it has the last of the
// samples and the dyer begins. The other samples hang on any spare pegs.
pub fn Studio.new(
  take samples: List<Piece>,
  across: Across,
  aspect: F32,
  seed: u32,
  take kept: Kept = Kept {},
) -> Studio {
  Kept { line, board, .. } = take kept
  on_board = board else samples.pop() else Piece(Weave { across, seed })
  var pieces = line + samples + [on_board]
  for number, edit piece in pieces { piece.id = u32(number + 1) }
  (layout, last_id) = (Layout(aspect), u32(pieces.size))
  bench = Bench(pieces.pop() else never, layout)
  var studio = Studio {
    layout,
    bench,
    washing: Washing(pieces, layout),
    queue: Queue(seed),
    bolt: Bolt(across, last_id),
  }

  if studio.bench.piece.owner is :person { studio.stop_dyer() }
  studio
}

// A bundle that's being carried moves with the tubs, so that it stays at the same depth.
pub fn Studio.resize(edit self, aspect: F32) {
  before = replace(edit @layout, Layout(aspect))
  shift = vec2(@layout.vat.left - before.vat.left, @layout.rim() - before.rim())
  if edit @bench.hand is some(hand) {
    hand.goal += shift
    @bench.pose.at += shift
  }
}

// ## What a person asks for

pub fn Studio.ask(edit self, order: Order) {
  // No order is dropped, and none makes the dyer forget one that was waiting.
  claim @queue.orders == (old @queue).orders + [order]
  claim @has_orders()
  claim @queue.afterward is :rest

  @interrupt_recipe()
  @queue.add(order)
  @is_touched = true
}

pub fn Studio.make_recipe(edit self, recipe: Recipe) {
  // It waits behind the orders, and takes the place of any other recipe.
  claim @queue.afterward == :recipe(recipe) and @queue.orders == (old @queue).orders

  @interrupt_recipe()
  @queue.follow_with(:recipe(recipe))
  @is_touched = true
}

// The plan is copied now, so it doesn't matter what happens to its piece while this waits.
pub fn Studio.make_again(edit self, last_step: Size? = none, changes: Map<Size, Change> = Map()) {
  // Whatever the changes, they alter no piece that's already there. Only a drag may be called off.
  claim identical(@washing, old @washing)
  claim old @gesture is not none or identical(@bench.piece, old @bench.piece)

  if Remake.of(@bench.piece, last_step, changes: changes) is some(remake) { @ask(:remake(remake)) }
}

pub fn Studio.show_recipes(edit self) {
  @stop_dyer()
  @queue.follow_with(:all_in_turn)
  @is_touched = true
}

// The dyer finishes any recipe that's in hand, and doesn't go on to the next.
pub fn Studio.stay_on_this_piece(edit self) {
  if @queue.afterward is not :all_in_turn { return }
  if @queue.in_hand is :recipe(_, _) { @queue.follow_with(:rest) } else { @stop_dyer() }
}

// Calls off any recipe, in hand or waiting, and leaves the orders.
pub fn Studio.interrupt_recipe(edit self) {
  claim @queue.in_hand is not :recipe(_, _)
  claim @queue.afterward is :rest

  if @queue.duty() is :recipes { @stop_dyer() } else { @queue.follow_with(:rest) }
}

pub fn Studio.has_orders(self) -> Bool { @queue.duty() is :orders }

pub fn Studio.stop_dyer(edit self) {
  claim @queue.in_hand is :nothing and @queue.orders.is_empty() and @queue.afterward is :rest

  @cancel_gesture()
  @queue.clear()
  @bench.let_go()
}

// ## The pointer

// A press on the bundle stops the dyer, and one on the line asks for that piece back. If there was
// work to stop, or the bundle is off the board, the tool waits for a drag of more than `slip`.
pub fn Studio.press(edit self, place: Vec2, tool: Tool, slip: F32 = fingertip) {
  @cancel_gesture()
  if is_on_bundle(place, @bench) {
    needs_a_drag = @queue.duty() is not :resting or @bench.is_away
    @stop_dyer()
    @gesture = if needs_a_drag {
      Gesture.touch(tool, place, slip, @bench)
    } else {
      Gesture.begin(tool, place, edit @bench)
    }

    @is_touched = true
  } else if @washing.id_at(place) is some(id) {
    @ask(:take_down(id))
  }
}

pub fn Studio.drag(edit self, place: Vec2) {
  if edit @gesture is some(gesture) { gesture.drag(place, edit @bench, @layout) }
}

pub fn Studio.release(edit self) {
  if @gesture.take() is some(gesture) { gesture.release(edit @bench) }
}

pub fn Studio.cancel_gesture(edit self) {
  if @gesture.take() is some(gesture) { gesture.cancel(edit @bench) }
}

// A tap that stops the dyer leaves the piece, and the way that it's held, just as Escape would.
pub proof fn a_tap_only_stops(studio: Studio, place: Vec2, tool: Tool, slip: F32) {
  require is_on_bundle(place, studio.bench) and studio.gesture is none
  require studio.queue.in_hand is not :nothing
    or not studio.queue.orders.is_empty()
    or studio.queue.afterward is not :rest
  claim identical(studio.tapped(place, tool, slip), Studio { ..studio.escaped(), is_touched: true })
}

fn Studio.tapped(self, place: Vec2, tool: Tool, slip: F32) -> Studio {
  var studio = self
  studio.press(place, tool, slip: slip)
  studio.release()
  studio
}

fn Studio.escaped(self) -> Studio {
  var studio = self
  studio.stop_dyer()
  studio
}

// ## Moving on

pub fn Studio.step(edit self) {
  // Air it meets neither tub, picks nothing up, and leaves every order behind it waiting.
  spec begins = (old self).is_about_to_air()
  spec airs = begins or (old self).is_airing_quickly()
  claim if airs {
    @bench.piece.is_only_aired_since(old @bench.piece)
      and @queue.orders == (old @queue).orders[(if begins { 1 } else { 0 })..]
      and @queue.afterward == (old @queue).afterward
      and (@queue.in_hand is :nothing or @is_airing_quickly())
  }

  @time += step_seconds
  are_hands_free = @gesture is none and @bench.hand is none and @bench.flap is none
  if are_hands_free {
    @queue.move_on(edit @bench, edit @washing, edit @bolt, @layout)
  }

  @queue.work(edit @bench, @layout, step_seconds)
  @washing.step(@layout, step_seconds)
  @water.step(@bench, @layout, step_seconds)

  is_over_a_tub = @bench.hand is not none and @layout.tub_under(@bench.pose.at) is not none
  is_peeking = is_over_a_tub and @is_peek_wanted
  @peek = mix(@peek, if is_peeking { 1 } else { 0 }, easing(8, step_seconds))
}

spec fn Studio.is_about_to_air(self) -> Bool {
  @queue.orders.first() is some(:technique(:air))
    and @queue.in_hand is :nothing
    and @is_undisturbed()
}

spec fn Studio.is_airing_quickly(self) -> Bool {
  @queue.in_hand is :steps(dyer) and dyer.steps == [:air] and @is_undisturbed()
}

spec fn Studio.is_undisturbed(self) -> Bool {
  @gesture is none and @bench.hand is none and @bench.flap is none
}
