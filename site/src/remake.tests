import shading { vec2 }
import ./changes { Draft }
import ./figures { Figures, Tenths }
import ./gesture { Tool }
import ./kept { Kept }
import ./ledger { Ledger }
import ./recipes { Recipe }
import ./report { Report }
import ./samples
import ./stage { Stage }
import ./studio { Studio }
import ./test_numbers { scatter, scatter_place }
import ./test_studio { line_up, wait, wait_moments, with_white_cloth }
import ./test_wishes { Wish }

// Finding the contacts of a cloth this wide takes two moments, so there's a wait to get wrong.
const coarse = 36

// Runs until the moment that a remake that has been asked for ends.
fn Studio.see_it_through(edit self) {
  id = @bench.piece.id
  while @bench.piece.id == id or @queue.in_hand is :remake(_) { @step() }
}

fn expect_the_same(made: Piece, first: Piece) {
  expect made.cloth.binding == first.cloth.binding and made.cloth.dye == first.cloth.dye
  expect Ledger.of(made) == Ledger.of(first) and made.plan.acts == first.plan.acts
  expect made.id != first.id and made.owner is :person
}

fn Studio.expect_to_repeat(edit self) {
  first = copy @bench.piece
  @make_again()
  @see_it_through()
  expect_the_same(@bench.piece, first)
}

fn with_sixteen_discs(across: Int = coarse) -> Studio {
  var studio = with_white_cloth(across)
  line_up(edit studio, [:fold(:squares), :clamp(:disc), :dip_all, :unfold])
  wait(edit studio, 30)
  line_up(edit studio, [:rinse])
  wait(edit studio, 8)
  studio
}

test "a piece that's made again is the same in every cell, and the first hangs as it was" {
  var studio = with_sixteen_discs()
  first = copy studio.bench.piece
  studio.expect_to_repeat()
  expect studio.washing.hung is [hung] and hung.piece.cloth.dye == first.cloth.dye
  expect studio.washing.hung[0].piece.plan.acts == first.plan.acts and first.cloth.dye.rinse > 0
}

test "so is a sample that's taken down, and a piece from a recipe" {
  recipe = each(Recipe.all)
  var studio = Studio([samples.dye(recipe, 40, 3), samples.dye(:moons, 8, 1)], 12, 1.9, 1)
  studio.ask(:take_down(1))
  wait(edit studio, 1)
  expect studio.bench.piece.cloth.binding.weave == Weave { across: 40, seed: 3 }
  studio.expect_to_repeat()
  studio.make_recipe(recipe)
  wait(edit studio, 90)
  expect studio.bench.piece.owner is :dyer
  studio.expect_to_repeat()
}

test "a green bundle comes out folded, clamped and as green as it was at the press" {
  var studio = with_white_cloth(coarse)
  line_up(edit studio, [:fold(:fan), :clamp(:ring), :dip_all])
  wait(edit studio, each(8, 12, 14))
  expect studio.bench.piece.held.green > 0
  studio.expect_to_repeat()
  expect studio.washing.hung is [hung] and hung.piece.is_dry() and hung.piece.stack.is_flat()
}

test "it waits for earlier orders without taking them in, and later orders wait for it" {
  var studio = with_white_cloth(coarse)
  line_up(edit studio, [:dip_corner])
  wait(edit studio, 15)
  first = copy studio.bench.piece
  line_up(edit studio, [:dip_all])
  studio.make_again()
  line_up(edit studio, [:fold(:pleats)])
  studio.see_it_through()
  expect_the_same(studio.bench.piece, first)
  expect studio.washing.hung[0].piece.taken() > first.taken()
  wait(edit studio, 6)
  expect studio.bench.piece.layers == 8
}

test "Make it to here on the disc leaves a white bundle, and says which step it has reached" {
  var studio = with_sixteen_discs(), said = List<Text>()
  studio.make_again(last_step: 6)
  for _ in 0..10 * 60 {
    studio.step()
    if Report.of(studio).activity is some(words) and said.last() != words { said.push(words) }
  }

  piece = studio.bench.piece
  expect piece.layers == 16 and piece.clamps().size == 1 and piece.taken() == 0
  expect step_ends(piece.plan.acts).size == 7 and piece.owner is :person
  expect said == List.filled_by(7, k => "Making it again: step {k + 1} of 7.")
}

test "a plan with no steps makes a white cloth with the same threads" {
  var studio = with_white_cloth(coarse)
  first = copy studio.bench.piece
  studio.make_again()
  studio.step()
  expect Report.of(studio).activity == "Making it again."
  wait(edit studio, 2)
  expect_the_same(studio.bench.piece, first)
  expect studio.queue.in_hand is :nothing
}

fn Piece.moments_in_liquid(self) -> List<Int> {
  @plan.acts.filter_map(act => if act is :stay(stay) { stay.waterlines.size } else { none })
}

// An earlier dyer made these two pieces, and let the first brush the vat between its two dips.
const extra_dips: [u8] = embed "golden/extra_dips.bin"

test "a kept piece is made again as it was dyed, even with a dip that nobody ordered" {
  found = Kept.read(extra_dips)
  piece = if each(true, false) { found.line[0] } else { found.board else panic("no bundle") }
  expect not found.is_damaged and found.line[0].moments_in_liquid().size == 3
  var studio = Studio([piece], 8, 1.9, 1)
  studio.expect_to_repeat()
}

test "a remake that's stopped in the dip has a shorter dip and no rinse, and can be made again" {
  var studio = with_sixteen_discs()
  expect studio.bench.piece.moments_in_liquid() is [(300..), _]
  studio.make_again()
  while studio.bench.piece.moments_in_liquid() != [100] { studio.step() }
  if each(true, false) { studio.stop_dyer() } else { studio.press(studio.layout.board, :fold(:up)) }
  studio.release()
  wait(edit studio, 60)
  expect studio.bench.piece.moments_in_liquid() == [100]
  studio.expect_to_repeat()
}

test "a plan that has stopped can be made only as far as one of its steps" {
  var piece = Piece(Weave { across: 2, seed: 1 })
  for _ in 0..201 { recipes.dip_all(0.05).rush(edit piece) }
  expect Remake.of(piece, none) is none and Remake.of(piece, 200) is none
  var studio = Studio([piece], 2, 1.9, 1)
  studio.make_again(last_step: 199)
  studio.see_it_through()
  expect studio.bench.piece.plan.acts == piece.plan.acts
}

// Makes the piece again, with a draft beside each of its dips and rinses.
fn Studio.vary(edit self, drafts: [Draft]) {
  acts = @bench.piece.plan.acts
  var changes = Map<Size, Change>()
  for k, act in acts {
    if act is not :stay(_) { continue }
    stage = Stage.flat().after(acts[..k]) else panic("no stage")
    figures = Figures.of(act, stage.stack.outline) else panic("no figures")
    change = drafts[changes.size].read(figures) catch _ { panic("refused") }
    changes[k] = change
  }

  @make_again(changes: changes)
  @see_it_through()
}

test "a longer dip and no rinse, or a shallow dip, go only into the new piece" {
  set_time_limit(4m)
  var studio = with_sixteen_discs(across: 256)
  first = copy studio.bench.piece
  expect 1130 < Ledger.of(first).taken < 1170

  studio.vary([Draft { seconds: "15" }, Draft { seconds: "0" }])
  longer = studio.bench.piece
  expect Ledger.of(longer) is Ledger { taken: 2040..=2080, rinse: 0, .. }
  expect longer.moments_in_liquid() == [900]
  for k in 0..16 {
    middle = (k / 4 * 64 + 32) * 256 + k % 4 * 64 + 32
    expect longer.cloth.dye.cells[middle].blue == 0
    expect longer.cloth.dye.cells[middle - 28 * 257].blue > 0
  }

  studio.ask(:take_down(first.id))
  while studio.bench.piece.id != first.id { studio.step() }
  expect studio.bench.piece.cloth.dye == first.cloth.dye
  expect studio.bench.piece.plan.acts == first.plan.acts

  studio.vary([Draft { seconds: "5", depth: "5" }, Draft {}])
  expect 415 < Ledger.of(studio.bench.piece).taken < 445
}

test "an airing can be left out, cut short, or made longer for as long as the dye changes" {
  var studio = with_white_cloth(coarse)
  line_up(edit studio, [:dip_all])
  wait(edit studio, 20)
  [_, :air(aired)] = copy studio.bench.piece.plan.acts else panic("other acts")
  (tenths, moments) = each((0, 0), (15, 90), (1200, aired))
  seconds = Tenths.units(tenths)
  studio.make_again(changes: Map.of([1], at => (Size(at), Change { seconds })))
  start = studio.time
  studio.see_it_through()
  expect studio.bench.piece.plan.acts[1..] == (if moments == 0 { [] } else { [Act.air(moments)] })
  expect studio.time - start < 20
}

type Input = drag(Tool, [u8; 4], moments: u8) | release | cancel | stop | ask(Wish) | wait(u8)

fn on_the_board(x: u8, y: u8) -> shading.Vec2 { scatter_place(x, y) * 0.3 + 10 }

test "whatever a person has done to a piece, making it again gives exactly that piece" (
  inputs: List<Input>,
  is_fine: Bool,
) {
  set_time_limit(4m)
  var studio = with_white_cloth(if is_fine { 35 } else { 6 })

  // The dye is still moving when the person begins.
  line_up(edit studio, [:dip_edge])
  wait(edit studio, 4)
  for input in inputs {
    match input {
      :drag(tool, [x, y, to_x, to_y], moments) => {
        studio.release()
        studio.press(studio.bench.pose.at.mix(on_the_board(x, y), 0.7), tool)
        studio.drag(on_the_board(to_x, to_y) + vec2(if tool is :dip { 100 } else { 0 }, 0))
        wait_moments(edit studio, scatter(moments))
      }
      :release => studio.release()
      :cancel => studio.cancel_gesture()
      :stop => studio.stop_dyer()
      :ask(wish) => wish.ask(edit studio)
      :wait(moments) => wait_moments(edit studio, scatter(moments))
    }
  }

  studio.stop_dyer()
  studio.expect_to_repeat()
}
