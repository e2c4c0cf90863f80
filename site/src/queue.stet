// What the dyer has to do: the work in hand, the orders that are waiting, and what comes afterward.
import random { Rng }
import ./bench { Bench }
import ./dyer { Dyer }
import ./layout { Layout }
import ./piece { Piece }
import ./recipes { Recipe }
import ./remake { Remake }
import ./swapping { Bolt, can_be_put_away, swap_in }
import ./techniques { Technique }
import ./washing { Hung, Washing }

// Anything that a person can ask for, except a recipe. Orders wait for one another, but nobody
// should have to wait for a whole recipe, so those are called off.
pub type Order = technique(Technique) | new_cloth | take_down(id: u32) | remake(Remake)

// A recipe stays in hand after its last step, until the dyer turns to whatever is next.
pub type Work = nothing | steps(Dyer) | recipe(Recipe, Dyer) | remake(Remake)

// What the dyer does when the orders run out.
pub type Afterward = rest | recipe(Recipe) | all_in_turn

// The dyer pauses to begin with, so that the piece on the board can be seen.
pub type Queue {
  pub readonly in_hand: Work = :steps(Dyer([:pause(2.5)])),
  pub readonly orders: List<Order> = [],
  pub readonly afterward: Afterward = :all_in_turn,
  next_recipe: Recipe = :snow_flowers,
  next_corner: Int = 0,
  rng: Rng,
}
  // No order waits behind a recipe, so calling one off loses none.
  claim @orders.is_empty() or (@in_hand is not :recipe(_, _) and @afterward is not :all_in_turn)

pub fn Queue.new(seed: u32) -> Queue { Queue { rng: random.new(seed) } }

// The whole queue in a word. A dyer with a `recipe_waiting` has nothing in hand, and no orders.
// Opening the last piece to make way for that recipe is seen through, as an order would be.
pub type Duty = resting | orders | recipe_waiting | recipes

pub fn Queue.duty(self) -> Duty {
  if @in_hand is :recipe(_, _) or @afterward is :all_in_turn { return :recipes }
  if @in_hand is not :nothing or not @orders.is_empty() { return :orders }
  if @afterward is :rest { :resting } else { :recipe_waiting }
}

// ## Changing what's to be done

pub fn Queue.add(edit self, take order: Order) {
  proved require @duty() is not :recipes

  @orders.push(order)
}

pub fn Queue.follow_with(edit self, afterward: Afterward) {
  proved require afterward is not :all_in_turn or @orders.is_empty()

  @afterward = afterward
}

pub fn Queue.clear(edit self) { (@in_hand, @orders, @afterward) = (:nothing, [], :rest) }

// ## Doing it

// Turns to the next order or recipe, if the work in hand is over.
pub fn Queue.move_on(
  edit self,
  edit bench: Bench,
  edit washing: Washing,
  edit bolt: Bolt,
  layout: Layout,
) {
  if @in_hand is :recipe(_, dyer) and dyer.steps.is_empty() { @in_hand = :nothing }
  if @in_hand is not :nothing or @duty() is :resting { return }

  // Everything but a technique brings another piece to the board.
  if @orders.first() is not some(:technique(_)) {
    @work_toward_hanging(edit bench.piece)
    if not can_be_put_away(bench.piece) { return }
  }

  arriving = if @orders.is_empty() {
    some(@begin_recipe(edit bolt, layout))
  } else {
    @begin_order(edit bench, edit washing, edit bolt, layout)
  }

  if take arriving is some(hung) { swap_in(hung, edit bench, edit washing, layout) }
}

// A dyed piece is opened and aired before it's hung up. Nobody wants to wait for that, so this
// gives it a second moment of air for each one that passes.
fn Queue.work_toward_hanging(edit self, edit piece: Piece) {
  if piece.taken() == 0 { return }
  if piece.is_open() { piece.step(:air) } else { @in_hand = :steps(Dyer([:unfold])) }
}

// Returns the piece that has to come to the board for it, if any.
fn Queue.begin_order(
  edit self,
  edit bench: Bench,
  edit washing: Washing,
  edit bolt: Bolt,
  layout: Layout,
) -> Hung? {
  match @orders.remove(0) {
    :technique(technique) => {
      @in_hand = :steps(Dyer(technique.steps(bench.piece, @next_corner)))
      bench.worker = :person
      if technique.moves_on_a_corner(bench.piece) { @next_corner += 1 }
      none
    }
    :new_cloth => bolt.cut(bolt.new_weave(edit @rng), layout)
    :take_down(id) => washing.take_down(id)
    :remake(remake) => {
      var white = bolt.cut(remake.weave, layout)
      white.piece.note_work_by(:person)
      @in_hand = :remake(remake)
      white
    }
  }
}

// Returns the white cloth for it.
fn Queue.begin_recipe(edit self, edit bolt: Bolt, layout: Layout) -> Hung {
  proved require @orders.is_empty()

  var recipe = @next_recipe
  if @afterward is :recipe(chosen) { (recipe, @afterward) = (chosen, :rest) }
  @next_recipe = Recipe.all[(Int(recipe) + 1) % Recipe.all.size]
  white = bolt.cut(bolt.new_weave(edit @rng), layout)
  @in_hand = :recipe(recipe, Dyer([:pause(0.8)] + recipe.steps(edit @rng) + [:pause(4)]))
  white
}

// Lets a moment pass at the bench, in which the dyer goes on with any work in hand.
pub fn Queue.work(edit self, edit bench: Bench, layout: Layout, seconds: F32) {
  match edit @in_hand {
    :nothing => {}
    :steps(dyer) => {
      dyer.work(edit bench, layout, seconds)
      if dyer.steps.is_empty() { @in_hand = :nothing }
    }
    :recipe(_, dyer) => dyer.work(edit bench, layout, seconds)
    // A remake gives the dye its moments itself, just as the plan has them.
    :remake(remake) => {
      bench.move(layout, seconds)
      if remake.work(edit bench, layout) { @in_hand = :nothing }
      return
    }
  }

  bench.step(layout, seconds)
}
