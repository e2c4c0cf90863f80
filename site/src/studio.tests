import ./rules/dye { Cell }
import ./samples
import ./techniques { Technique }
import ./test_numbers { scatter_place }
import ./test_studio { line_up, wait, wait_moments, with_white_cloth }
import ./test_wishes { Wish }

test "left alone, the dyer makes every recipe in turn and keeps the newest on the line" {
  var studio = Studio([samples.dye(:moons, 16, 1)], 16, 1.9, 1), made = List<Recipe>()
  for _ in 0..520 {
    wait(edit studio, 1)
    if studio.queue.in_hand is :recipe(recipe, _) and made.last() != recipe { made.push(recipe) }
  }

  expect made[..Recipe.all.size] == Recipe.all
  expect studio.washing.hung.size == 4
  view_ends = studio.layout.camera.top_left.x + studio.layout.camera.size.x
  expect studio.washing.hung.count(it => it.at.x < view_ends) == 4
  expect studio.washing.leaving is some(gone) and gone.at.x > view_ends
  expect studio.washing.hung.all(
    it => it.piece.stack.is_flat() and it.piece.is_dry() and it.piece.held.blue > 0
  )
}

test "orders are done one after another, and then the dyer waits" {
  var studio = with_white_cloth(24)
  line_up(edit studio, [:fold(:squares), :clamp(:disc), :dip_all])
  wait(edit studio, 30)
  piece = studio.bench.piece
  expect piece.stack.panels.size == 16 and piece.clamps().size == 1 and piece.held.blue > 0
  expect studio.bench.is_at_rest(studio.layout) and studio.queue.in_hand is :nothing
}

test "a long run of orders is done to the end" {
  var studio = with_white_cloth(24)
  corners = List.filled(4, Technique.dip_corner)
  line_up(edit studio, [:fold(:squares), :clamp(:disc)] + corners + [:unfold])
  wait(edit studio, 60)
  expect studio.bench.piece.taken() > 0 and studio.bench.piece.stack.is_flat()
}

test "Open last fold opens only that fold, takes the blocks off, and gives no dye back" {
  var studio = with_white_cloth(24)
  line_up(edit studio, [:fold(:pleats), :open_last_fold, :open_last_fold, :clamp(:disc), :dip_all])
  wait(edit studio, 25)
  taken = studio.bench.piece.taken()
  expect studio.bench.piece.layers == 6 and studio.bench.piece.clamps().size == 1 and taken > 0
  line_up(edit studio, [:open_last_fold])
  wait(edit studio, 5)
  piece = studio.bench.piece
  expect piece.layers == 5 and piece.clamps().is_empty() and piece.taken() == taken
}

test "an Unfold with nothing to open changes nothing, not even which corner is dipped next" {
  pieces = [false, true].map(is_unfolded => {
    var studio = with_white_cloth(24)
    line_up(edit studio, [:dip_corner])
    while studio.has_orders() or studio.bench.hand is not none { studio.step() }
    if is_unfolded { line_up(edit studio, [:unfold]) }
    studio.step()
    line_up(edit studio, [:dip_corner])
    wait(edit studio, 15)
    studio.bench.piece
  })

  expect pieces[1].plan.acts == pieces[0].plan.acts and pieces[1].cloth.dye == pieces[0].cloth.dye
}

type Wishes = List<Wish> where it.size <= 4

test "the studio says that it has orders until the last fold, block and dip of them is done" (
  wishes: Wishes,
) {
  var studio = Studio([], 6, 1.9, 1)
  expect not studio.has_orders()
  for wish in wishes {
    wish.ask(edit studio)
    wait(edit studio, 3)
  }

  studio.interrupt_recipe()
  while studio.has_orders() or studio.bench.hand is not none { studio.step() }
  done = copy studio.bench.piece
  wait(edit studio, 15)
  piece = studio.bench.piece
  expect piece.id == done.id and piece.cloth.binding == done.cloth.binding
  expect piece.taken() == done.taken()
}

test "a dyed piece is opened and aired before it's hung up, and a white one isn't kept" {
  var studio = with_white_cloth(24)
  studio.ask(:new_cloth)
  line_up(edit studio, [:fold(:fan), :dip_edge])
  studio.ask(:new_cloth)
  wait(edit studio, 25)
  [hung] = studio.washing.hung else panic("one piece should be hanging")
  expect hung.piece.stack.is_flat() and hung.piece.held.green == 0 and hung.piece.held.blue > 0
  expect hung.is_pegged() and studio.bench.piece.taken() == 0
}

test "an order stops a recipe, even in the middle of a dip" {
  var studio = Studio([], 24, 1.9, 1)
  while studio.bench.immersion(studio.layout) is none { studio.step() }
  line_up(edit studio, [:unfold])
  wait(edit studio, 20)
  expect studio.queue.afterward is :rest and studio.washing.hung.is_empty()
  expect studio.bench.piece.stack.is_flat() and studio.bench.is_at_rest(studio.layout)
}

test "a recipe that hasn't begun is called off too, when a person takes over" {
  var studio = with_white_cloth(24)
  line_up(edit studio, [:dip_all])
  studio.make_recipe(:moons)
  wait(edit studio, 1)
  line_up(edit studio, [:fold(:pleats)])
  wait(edit studio, 20)
  expect studio.queue.in_hand is not :recipe(_, _) and studio.washing.hung.is_empty()
  expect studio.bench.piece.taken() > 0 and studio.bench.piece.stack.panels.size == 8
}

test "for someone who reads the plan, the dyer finishes the recipe in hand and begins no other" {
  var studio = Studio([samples.dye(:moons, 8, 1)], 8, 1.9, 1)
  (seconds, id) = each((1, 1), (8, 2))
  wait(edit studio, seconds)
  studio.stay_on_this_piece()
  wait(edit studio, 120)
  expect studio.bench.piece.id == id and studio.bench.piece.cloth.dye.rinse > 0
}

test "turning a phone in the middle of a dip doesn't dunk the rest of the cloth" {
  var studio = with_white_cloth(24)
  studio.resize(0.6)
  line_up(edit studio, [:dip_corner])
  wait(edit studio, 4)
  studio.resize(1.9)
  wait(edit studio, 4)
  cells = studio.bench.piece.cloth.dye.cells
  expect cells[0].blue > 0 and cells[24 * 24 - 1] == Cell {}
}

test "a piece that's pressed on the line changes places with the one on the board" {
  var studio = Studio(
    [samples.dye(:moons, 16, 1), samples.dye(:tiles, 16, 2), samples.dye(:moons, 16, 3)],
    16,
    1.9,
    1,
  )
  studio.press(vec2(131, 20), :dip)
  studio.release()
  wait(edit studio, 3)
  expect studio.bench.piece.id == 2 and studio.bench.is_at_rest(studio.layout)
  expect studio.washing.hung.map(it => it.piece.id) == [3, 1]
}

fn with_a_sample() -> Studio { Studio([samples.dye(:moons, 8, 1)], 8, 1.9, 1) }

fn Studio.drag_for(edit self, seconds: Int, tool: Tool, from: Vec2, to: Vec2) {
  @press(from, tool)
  @drag(to)
  wait(edit self, seconds)
  @release()
}

test "a sample is the person's once a button has folded, clamped, dipped or rinsed it" {
  technique = each(
    Technique.fold(:fan),
    Technique.clamp(:ring),
    Technique.dip_corner,
    Technique.rinse,
    Technique.unfold,
  )
  var studio = with_a_sample()
  line_up(edit studio, [technique])
  wait(edit studio, 4)
  expect (studio.bench.piece.owner is :person) == (technique is not :unfold)
}

test "so it is when that's done by hand" {
  (tool, to) = each(
    (Tool.fold(:up), vec2(70, 51)),
    (Tool.clamp(:disc), vec2(40, 51)),
    (Tool.dip, vec2(120, 70)),
    (Tool.dip, vec2(167, 70)),
  )

  var studio = with_a_sample()
  studio.drag_for(3, tool, vec2(30, 51), to)
  expect studio.bench.piece.owner is :person
}

test "a piece that's only tapped, carried about, or called back from the vat stays the dyer's" {
  var studio = with_a_sample()
  studio.drag_for(1, :fold(:up), vec2(30, 51), vec2(30, 51))
  studio.drag_for(3, :dip, vec2(30, 51), vec2(120, 5))
  wait(edit studio, 2)
  studio.press(vec2(30, 51), :clamp(:disc))
  studio.cancel_gesture()
  line_up(edit studio, [:dip_all])
  wait(edit studio, 1)
  studio.stop_dyer()
  wait(edit studio, 3)
  expect studio.bench.piece.owner is :dyer
}

test "a recipe that's stopped in the vat stays the dyer's, until the person dips it" {
  var studio = Studio([], 8, 1.9, 1)
  line_up(edit studio, [:dip_all])
  studio.make_recipe(:moons)
  while studio.queue.in_hand is not :recipe(_, _) or studio.bench.piece.taken() == 0 {
    studio.step()
  }

  line_up(edit studio, [:unfold])
  wait(edit studio, 8)
  expect studio.bench.piece.owner is :dyer
  line_up(edit studio, [:dip_edge])
  wait(edit studio, 4)
  expect studio.bench.piece.owner is :person
}

// Dyes the white cloth on the board, hangs it up, and returns its id.
fn Studio.dye_and_hang(edit self) -> u32 {
  id = @bench.piece.id
  line_up(edit self, [:dip_corner])
  @ask(:new_cloth)
  wait(edit self, 15)
  id
}

fn Studio.line(self) -> List<u32> { @washing.hung.map(it => it.piece.id) }

test "a person's piece is still on the line after six recipes, behind the dyer's last three" {
  var studio = Studio([], 8, 1.9, 1), made = List<u32>()
  mine = studio.dye_and_hang()
  studio.show_recipes()
  while made.size < 6 {
    wait(edit studio, 1)
    if studio.line()[0] != (made.last() else mine) { made.push(studio.line()[0]) }
  }

  expect studio.line() == [made[5], made[4], made[3], mine]
}

test "a line that's full of the person's pieces turns the dyer's away, but takes their fifth" {
  var studio = Studio([], 8, 1.9, 1)
  [a, b, c, d] = List.filled_by(4, _ => studio.dye_and_hang()) else panic("four pieces")
  studio.make_recipe(:moons)
  wait(edit studio, 60)
  expect studio.bench.piece.held.blue > 0
  studio.ask(:new_cloth)
  wait(edit studio, 2)
  expect studio.line() == [d, c, b, a]
  e = studio.dye_and_hang()
  expect studio.line() == [e, d, c, b]

  // A piece that has left doesn't return to a peg that's freed.
  studio.ask(:take_down(c))
  wait(edit studio, 2)
  expect studio.line() == [e, d, b]
}

test "a piece that was asked for still comes down, if it loses its peg while the request waits" {
  var studio = Studio([], 8, 1.9, 1)
  ids = List.filled_by(4, _ => studio.dye_and_hang())
  line_up(edit studio, [:dip_all])
  studio.ask(:new_cloth)
  studio.ask(:take_down(ids[0]))
  wait(edit studio, 20)
  expect studio.bench.piece.id == ids[0]
}

test "of two pieces with the same threads, the one that's pressed comes down" {
  pieces = [Recipe.moons, Recipe.tiles, Recipe.hemp_leaf].map(it => samples.dye(it, 8, 1))
  peg = each(0, 1)
  var studio = Studio(pieces, 8, 1.9, 1)
  studio.press(studio.washing.hung[peg].at + vec2(0, 9), :dip)
  wait(edit studio, 1)
  expect studio.bench.piece.cloth.dye == pieces[peg].cloth.dye
}

// The picture's shape, from much taller than it is wide to much wider.
type Tenths = Int where 4 <= it <= 30

test "no change in the window's shape changes what a dip does" (
  shapes: [Tenths; 2],
  hold: [u8; 2],
  steps: u8,
) {
  var studio = Studio([], 8, F32(shapes[0]) / 10, 1)
  studio.press(studio.layout.board - 30, :dip)
  vat = studio.layout.vat
  studio.drag(vec2(vat.left, vat.rim) + scatter_place(hold[0], hold[1]) / vec2(3, -8))
  wait_moments(edit studio, steps)
  var resized = copy studio
  resized.resize(F32(shapes[1]) / 10)
  wait(edit studio, 2)
  wait(edit resized, 2)

  // Rounding may put a cell under the surface a step sooner or later.
  (taken, expected) = (resized.bench.piece.taken(), studio.bench.piece.taken())
  expect (taken - expected).abs() <= expected / 20
}

type Input =
  | press(u8, u8, Tool)
  | drag(u8, u8)
  | release
  | cancel
  | ask(Wish)
  | show
  | resize(Bool)
  | wait

// The pointer mostly stays near the board, where there's most to go wrong.
fn place(x: u8, y: u8) -> Vec2 { scatter_place(x, y) * vec2(0.6, 0.45) }

test "whatever a person does, the cloth can still be opened, unclamped and laid on the board" (
  inputs: List<Input>,
) {
  var studio = Studio([], 6, 1.9, 1)
  for input in inputs {
    match input {
      :press(x, y, tool) => studio.press(place(x, y), tool)
      :drag(x, y) => studio.drag(place(x, y))
      :release => studio.release()
      :cancel => studio.cancel_gesture()
      :ask(wish) => wish.ask(edit studio)
      :show => studio.show_recipes()
      :resize(is_wide) => studio.resize(if is_wide { 2.4 } else { 0.5 })
      :wait => wait(edit studio, 2)
    }

    studio.step()
  }

  studio.stop_dyer()
  line_up(edit studio, [:unfold])
  wait(edit studio, 14)
  expect studio.bench.piece.stack.is_flat() and studio.bench.is_at_rest(studio.layout)
  expect studio.bench.piece.clamps().is_empty()
}
