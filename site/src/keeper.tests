import shading { vec2 }
import ./acts { Act }
import ./gesture { Tool }
import ./kept { Kept }
import ./queue { Order }
import ./recipes { Recipe }
import ./samples
import ./test_files { before_plans, file_saved_from }
import ./test_numbers { scatter_place }
import ./test_studio { wait, wait_moments }
import ./test_wishes { Wish }

// A tab, and the file that its browser has.
data Visit { studio: Studio, keeper: Keeper, file: List<u8>, saves: Int = 0 }

const four_samples: List<Recipe> = [:hemp_leaf, :mountain_paths, :moons, :rose_window]

fn sample(number: Int) -> Piece { samples.dye(four_samples[number], 6, u32(number)) }

fn visit(file: [u8] = [0]) -> Visit {
  found = Kept.read(file)
  expect not found.is_damaged
  studio = Studio(List.filled_by(4, sample), 20, 1.9, u32(file.size), kept: found)
  Visit { keeper: Keeper(studio), studio, file }
}

fn Visit.wait(edit self, seconds: Int) {
  wait(edit @studio, seconds)
  snapshots = @keeper.pieces_to_save(@studio) else return
  @file = file_saved_from(snapshots)
  @saves += 1
}

fn Visit.ask(edit self, orders: [Order], seconds: Int) {
  for order in orders { @studio.ask(order) }
  @wait(seconds)
}

fn Visit.line(self) -> List<Record> { @studio.washing.hung.map(it => Record.of(it.piece)) }

fn Visit.board(self) -> Record { Record.of(@studio.bench.piece) }

fn first_samples(count: Size) -> List<Record> { List.filled_by(count, k => Record.of(sample(k))) }

test "a piece that was in the vat comes back on the board, still green, and the dyer rests" {
  var first = visit()
  first.ask(
    [
      :new_cloth, :technique(:fold(:squares)), :technique(:clamp(:disc)), :technique(:dip_all),
      :technique(:unfold),
    ],
    11,
  )
  expect first.studio.bench.immersion(first.studio.layout) is not none

  var second = visit(file: first.file)
  expect second.board() == first.board() and second.studio.bench.is_at_rest(second.studio.layout)
  expect second.line() == first_samples(4)
  second.wait(20)
  piece = second.studio.bench.piece
  expect piece.layers == 16 and piece.clamps().size == 1 and piece.held.green > 0

  // The air has changed it, but the person hasn't.
  expect second.board() != first.board() and second.saves == 0
}

test "a person's pieces come back first on the line, and samples have the spare pegs" {
  count = each(1..=5)
  var first = visit(), mine = List<Record>()
  for _ in 0..count {
    first.ask([:new_cloth, :technique(:dip_corner), :new_cloth], 15)
    mine.insert(0, first.line()[0])
  }

  first.studio.show_recipes()
  first.wait(120)
  var second = visit(file: first.file)
  expect second.line() == (mine + first_samples(3))[..4] and second.board() == Record.of(sample(3))
  second.wait(5)
  expect second.studio.queue.in_hand is :recipe(:snow_flowers, _)
}

test "an overdyed sample and its untouched twin both hang, and each comes down when it's pressed" {
  var first = visit()
  first.ask(
    [:take_down(first.studio.washing.hung[0].piece.id), :technique(:dip_corner), :new_cloth],
    15,
  )
  var second = visit(file: first.file)
  line = second.line()
  expect line == [first.line()[0]] + first_samples(3)
  expect line[0].weave == line[1].weave and line[0].vat < line[1].vat

  peg = each(0, 1)
  pressed = copy second.studio.washing.hung[peg].piece.cloth.dye
  second.studio.press(second.studio.washing.hung[peg].at + vec2(0, 9), :dip)
  second.wait(1)
  expect second.studio.bench.piece.cloth.dye == pressed
}

test "an undipped cloth is kept until another comes to the board" {
  var first = visit()
  first.ask([:new_cloth, :technique(:fold(:star))], 6)
  expect Kept.read(first.file).board?.layers == 12
  first.ask([:new_cloth], 1)
  expect Kept.read(first.file) is Kept { line: [], board: none, is_damaged: false }
}

test "a block that's being moved isn't lost" {
  var first = visit()
  first.ask([:technique(:clamp(:disc))], 2)
  clamps = copy first.board().clamps
  first.studio.press(vec2(48, 51), :clamp(:disc))
  first.studio.drag(vec2(60, 60))
  first.wait(1)
  expect first.board().clamps.is_empty() and visit(file: first.file).board().clamps == clamps
  expect visit(file: first.file).board().acts.last() == Act.clamp(clamps[0])
}

test "nothing is saved unless the person's pieces have changed" {
  var first = visit()
  first.studio.make_recipe(:moons)
  first.wait(40)
  expect first.saves == 0

  // Green stays inside a bundle, long after it has stopped moving.
  first.ask([:technique(:fold(:squares)), :technique(:dip_all)], 120)
  first.wait(10)
  expect first.saves == 1
}

test "a piece that's worked by hand, with a reload in mid-dip, is made again in every cell" {
  var first = visit()
  first.ask([:new_cloth], 2)
  for (tool, from, to) in [
    (Tool.fold(:up), vec2(9, 51), vec2(60, 55)),
    (Tool.fold(:down), vec2(48, 14), vec2(52, 70)),
    (Tool.clamp(:stick), vec2(48, 51), vec2(60, 60)),
  ] {
    first.studio.press(from, tool)
    first.studio.drag(to)
    first.studio.release()
    first.wait(1)
  }

  first.studio.press(vec2(35, 38), :dip)
  for k in 0..8 {
    first.studio.drag(if k % 2 == 0 { vec2(112, 42) } else { vec2(130, 48) })
    wait_moments(edit first.studio, 30)
  }

  first.wait(0)
  expect first.board().acts is [:fold(_, :up, _), :fold(_, :down, _), :clamp(_), :stay(stay)]
    and Set.of(stay.waterlines).size > 100

  var second = visit(file: first.file)
  second.ask([:technique(:open_last_fold), :technique(:dip_edge), :technique(:unfold)], 30)
  made = second.board()
  second.studio.make_again()
  second.wait(60)
  expect second.line()[0] == made and second.board() == made and made.blue.sum() > 0
}

test "pieces from before there were plans come back without one, and can be dyed and kept" {
  var first = visit(file: before_plans)
  expect first.line().map(it => it.blue.sum()) == [387_654, 3_232_291, 184_225, 385_995]
  bundle = first.board()
  expect bundle.green.sum() == 39_393 and bundle.folds.size == 6 and bundle.clamps.size == 1
  expect (first.line() + [bundle]).all(it => it.standing is :missing)

  first.studio.make_again()
  first.ask([:technique(:dip_all)], 15)
  var second = visit(file: first.file)
  expect second.line() == first.line() and second.board() == first.board()
  expect second.board() is Record { acts: [], standing: :missing, .. }
  expect second.board().vat < bundle.vat

  second.ask([:new_cloth, :technique(:dip_corner)], 40)
  third = visit(file: second.file).board()
  expect third is Record { acts: [:stay(_), :air(_)], standing: :whole, .. }
}

type Input = press(u8, u8, Tool) | drag(u8, u8) | release | ask(Wish) | show | wait(u8)

test "whatever a person does, a reload brings back their pieces and no others" (
  inputs: List<Input>,
) {
  var tab = visit()
  for input in inputs {
    match input {
      :press(x, y, tool) => tab.studio.press(scatter_place(x, y) * 0.5, tool)
      :drag(x, y) => tab.studio.drag(scatter_place(x, y) * 0.6)
      :release => tab.studio.release()
      :ask(wish) => wish.ask(edit tab.studio)
      :show => tab.studio.show_recipes()
      :wait(seconds) => tab.wait(seconds % 12)
    }

    tab.wait(1)
    found = Kept.read(tab.file)
    mine = tab.studio.washing.hung.filter(it => it.is_persons()).map(it => Record.of(it.piece))
    expect not found.is_damaged and found.line.map(it => Record.of(it)) == mine

    // A reload cancels any drag.
    var left = copy tab.studio
    left.cancel_gesture()
    expect found.board.map(it => Record.of(it))
      == (if left.bench.piece.owner is :person { Record.of(left.bench.piece) } else { none })
  }
}
