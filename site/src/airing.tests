// Air it, from the order to the ledger and the plan.
import ./ledger { Ledger }
import ./piece { Piece }
import ./plan { Plan }
import ./report { Report }
import ./rules/cloth { Cloth }
import ./rules/dye { Cell, Dye, capacity, supply_per_cell }
import ./rules/weave { Weave }
import ./samples
import ./studio { Studio }
import ./techniques { Technique }
import ./test_numbers { expect_about }
import ./test_studio { line_up, listed, wait, wait_moments, with_white_cloth }
import ./test_wishes { Wish }

fn Studio.is_airing(self) -> Bool { Report.of(self).activity == "Airing the cloth." }

fn Studio.wait_for_airing(edit self) {
  while not @is_airing() { @step() }
}

// An airing whose turn has come has to end within three seconds, and leave the piece where it is.
fn Studio.see_it_aired(edit self) {
  while @is_airing() and not @bench.is_at_rest(@layout) { @step() }
  for _ in 0..3 * 60 {
    if not @is_airing() { return }
    expect @bench.is_at_rest(@layout)
    @step()
  }

  expect not @is_airing()
}

fn Studio.expect_ledger(self, taken: Int, blue: Int, rinse: Int) {
  ledger = Ledger.of(@bench.piece)
  expect ledger.green == 0
  expect_about(ledger.taken, taken)
  expect_about(ledger.blue, blue)
  expect_about(ledger.rinse, rinse)
}

const sixteen_discs: List<Technique> = [:fold(:squares), :clamp(:disc), :dip_all, :unfold]

test "sixteen discs keep their blue if Air it comes between Unfold and Rinse" {
  set_time_limit(2m)
  var studio = with_white_cloth(256)
  line_up(edit studio, sixteen_discs + [Technique.air, Technique.rinse])
  wait(edit studio, 30)
  studio.expect_ledger(1153, 826, 327)
  expect listed(studio)[8..] == [
    "Open 6 folds.",
    "Air it for 4.5 s.",
    "Rinse all of it for 3.2 s. It began with 0 mg green.",
  ]
}

test "without it, the rinse still washes out their green" {
  set_time_limit(2m)
  var studio = with_white_cloth(256)
  line_up(edit studio, sixteen_discs + [Technique.rinse])
  wait(edit studio, 30)
  studio.expect_ledger(1153, 498, 655)
}

test "a dipped corner is blue within three seconds, and is made again the same in every cell" {
  set_time_limit(2m)
  var studio = with_white_cloth(256)
  line_up(edit studio, [:dip_corner, :air])
  studio.wait_for_airing()
  studio.see_it_aired()
  studio.expect_ledger(960, 960, 0)
  expect listed(studio) == ["Dip it 37.3 cm deep for 4.4 s.", "Air it for 4.5 s."]

  first = copy studio.bench.piece
  studio.make_again()
  wait(edit studio, 15)
  made = studio.bench.piece
  expect made.id != first.id and made.cloth.dye == first.cloth.dye
  expect made.plan.acts == first.plan.acts
}

test "two dips come out deeper with an airing after each" {
  set_time_limit(2m)
  var aired = with_white_cloth(256), hurried = with_white_cloth(256)
  line_up(edit aired, [:dip_all, :air, :dip_all, :air, :rinse])
  wait(edit aired, 30)
  aired.expect_ledger(8140, 5191, 2949)
  expect listed(aired).size == 5
  line_up(edit hurried, [:dip_all, :dip_all, :rinse])
  wait(edit hurried, 30)
  hurried.expect_ledger(7594, 3993, 3601)
}

test "on a white cloth it ends at once, even while that's still on its way to the board" {
  var studio = with_white_cloth(256)
  studio.ask(:new_cloth)
  line_up(edit studio, [:air, :fold(:squares)])
  for _ in 0..3 {
    studio.step()
    expect not studio.is_airing()
  }

  expect Report.of(studio).activity == "Folding the cloth."
  wait(edit studio, 6)
  expect studio.bench.piece.taken() == 0
  expect listed(studio).size == 6 and listed(studio).all(words => words.starts_with("Fold"))
}

test "a sample that's taken down and aired is as it was, and still the dyer's" {
  sample = samples.dye(:moons, 40, 3)
  var studio = Studio([sample, samples.dye(:tiles, 8, 1)], 8, 1.9, 1)
  studio.ask(:take_down(1))
  line_up(edit studio, [:air])
  wait(edit studio, 4)
  piece = studio.bench.piece
  expect piece.cloth.dye == sample.cloth.dye and piece.plan.acts == sample.plan.acts
  expect piece.owner is :dyer
}

test "it calls off a recipe, and the piece that it turns blue is still the dyer's" {
  var studio = Studio([], 24, 1.9, 1)
  while studio.bench.piece.taken() == 0 { studio.step() }
  line_up(edit studio, [:air])
  studio.wait_for_airing()
  wait(edit studio, 60)
  piece = studio.bench.piece
  expect studio.queue.in_hand is not :recipe(_, _) and not piece.stack.is_flat()
  expect piece.held.blue > 0 and piece.owner is :dyer
}

test "once it's stopped there's no rinse, and the cloth turns blue at its usual pace" {
  set_time_limit(2m)
  var studio = with_white_cloth(256)
  line_up(edit studio, [:dip_all, :air, :rinse])
  studio.wait_for_airing()

  // Escape comes as soon as the page says so, and the press when the airing is under way.
  if each(true, false) {
    studio.stop_dyer()
  } else {
    wait(edit studio, 1)
    expect studio.is_airing()
    studio.press(studio.layout.board, :fold(:up))
    studio.release()
  }

  var waited = copy studio.bench.piece
  for _ in 0..60 { waited.step(:air) }
  wait(edit studio, 1)
  expect studio.bench.piece.cloth.dye == waited.cloth.dye and not waited.is_dry()
  wait(edit studio, 10)
  studio.expect_ledger(4180, 4180, 0)
  expect listed(studio)[1..] == ["Air it for 4.6 s."]
}

test "the greenest cloth that there can be is blue in time, though its contacts aren't yet found" {
  set_time_limit(2m)
  cloth = Cloth(Weave { across: 256, seed: 1 })
  full = Cell { wet: supply_per_cell / 28, green: capacity }
  vat = 256 * 256 * (supply_per_cell - full.wet - full.green)
  dye = Dye.restored(List.filled(256 * 256, full), vat, 0) else panic("too green")
  green = Cloth.restored(cloth.binding, dye, false) else panic("no cloth")
  plan = Plan.restored([], :missing, green.binding)
  var studio = Studio([Piece.restored(green, [], plan) else panic("no piece")], 8, 1.9, 1)
  line_up(edit studio, [:air])
  studio.wait_for_airing()
  studio.see_it_aired()
  expect studio.bench.piece.is_dry()
}

test "green that's buried or clamped stays green, and the next order still goes ahead" {
  set_time_limit(2m)
  techniques: List<Technique> = each(
    [Technique.fold(:squares), :dip_all, :dip_all, :dip_all, :dip_all],
    [Technique.dip_all, :clamp(:disc)],
  )

  var studio = with_white_cloth(64)
  line_up(edit studio, techniques + [Technique.air, Technique.unfold, Technique.air])
  studio.wait_for_airing()
  before = copy studio.bench.piece
  studio.see_it_aired()
  expect studio.bench.piece.cloth.binding == before.cloth.binding
  expect 100 < Ledger.of(studio.bench.piece).green < Ledger.of(before).green
  wait(edit studio, 7)
  expect studio.bench.piece.stack.is_flat() and studio.bench.piece.is_dry()
}

test "it ends at once on a bundle whose green the air can't reach" {
  var studio = with_white_cloth(24)
  line_up(edit studio, sixteen_discs[..3])
  wait(edit studio, 90)
  expect Ledger.of(studio.bench.piece).green > 100
  line_up(edit studio, [:air, :unfold])
  wait_moments(edit studio, 2)
  expect Report.of(studio).activity == "Unfolding."
}

test "dips with airings between go round the corners, and dye just as they would with waits" {
  var aired = with_white_cloth(24), waited = with_white_cloth(24)
  for _ in 0..4 {
    line_up(edit aired, [:dip_corner, :air])
    wait(edit aired, 15)
    line_up(edit waited, [:dip_corner])
    wait(edit waited, 15)
  }

  expect aired.bench.piece.cloth.dye == waited.bench.piece.cloth.dye
  expect aired.bench.piece.plan.acts == waited.bench.piece.plan.acts
}

// The model is the same piece, left in the air until its dye has moved as many times.
test "whatever came before, it only does what waiting would, and the order behind it is done" (
  techniques: List<Technique>,
  wish: Wish,
  moments: u8,
  is_fine: Bool,
) {
  set_time_limit(4m)
  var studio = with_white_cloth(if is_fine { 35 } else { 8 })
  wish.ask(edit studio)
  for technique in [Technique.dip_edge] + techniques {
    line_up(edit studio, [technique])
    wait(edit studio, 4)
  }

  wait_moments(edit studio, moments)
  studio.stop_dyer()
  while studio.bench.hand is not none or studio.bench.flap is not none { studio.step() }

  var waited = copy studio.bench.piece
  line_up(edit studio, [:air, :clamp(:stick)])
  studio.step()
  studio.see_it_aired()
  piece = studio.bench.piece
  expect piece.cloth.binding == waited.cloth.binding and piece.owner == waited.owner
  expect piece.cloth.dye.vat == waited.cloth.dye.vat
  expect piece.cloth.dye.rinse == waited.cloth.dye.rinse
  expect piece.is_dry() or not piece.stack.is_flat() or not piece.clamps().is_empty()

  for _ in 0..20 * 60 {
    if waited.revision < piece.revision { waited.step(:air) }
  }

  expect waited.plan.acts == piece.plan.acts and waited.cloth.dye == piece.cloth.dye
  wait(edit studio, 2)
  expect studio.bench.piece.clamps().last()?.shape == :stick
}
