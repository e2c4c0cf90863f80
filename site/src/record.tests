import shading { vec2 }
import ./acts { Stay }
import ./ledger { Ledger }
import ./plane { Line }
import ./recipes
import ./rules/crease { Crease, Point }
import ./rules/dye { capacity }
import ./steps { Step }
import ./test_folds { Move, corners_to_the_middle }

// It has every kind of dye in it, and some in the rinse.
fn worked_on(moves: [Move]) -> Piece {
  var piece = Piece(Weave { across: 8, seed: 5 })
  for move in moves { _ = piece.fold(move.line(piece.stack), move.way) }
  block = recipes.block(:stick, piece.stack.outline.middle(), vec2(0.2, 0.1))
  for step in [
    block,
    recipes.dip_all(0.5),
    recipes.rinse(),
    recipes.dip_all(0.25),
    Step.pause(0.1),
  ] {
    step.rush(edit piece)
  }

  piece
}

test "a piece comes back as it was after any folds, and goes on as it would have" (
  moves: List<Move>,
) {
  var piece = worked_on(moves)
  record = bytes.try_decode<Record>(bytes.encode(Record.of(piece))) else panic("unreadable")
  var back = record.to_piece() else panic("refused")
  expect back.cloth.dye == piece.cloth.dye and back.cloth.binding == piece.cloth.binding
  expect back.stack == piece.stack and back.wrinkles == piece.wrinkles
  expect back.layers == piece.layers and Ledger.of(back) == Ledger.of(piece)
  expect back.plan.acts == piece.plan.acts and back.plan.standing is :whole

  recipes.dip_all(0.2).rush(edit piece)

  // A cloth as coarse as this finds its paths and moves its dye in the same step.
  recipes.dip_all(0.19).rush(edit back)
  expect back.cloth.dye == piece.cloth.dye
}

fn sound() -> Record {
  Record.of(worked_on([Move { corner: 0, outward: 0, degrees: 20, way: :up }]))
}

fn is_refused(damage: fn(edit Record)) -> Bool {
  var record = sound()
  damage(edit record)
  record.to_piece() is none
}

test "a record is refused if its dye doesn't add up" {
  expect not is_refused((edit _) => {})
  expect is_refused((edit it) => it.blue[3] += 1)
  expect is_refused((edit it) => it.vat -= 1) and is_refused((edit it) => it.rinse += 1)
  expect is_refused((edit it) => it.loose.fill(1 << 56))
}

test "so it is if it adds up, but a cell has more than it can hold" {
  expect is_refused((edit it) => {
    it.green[0] += capacity + 1
    it.vat -= capacity + 1
  })

  expect is_refused((edit it) => {
    it.wet[0] += capacity
    it.vat -= capacity
  })
}

test "so it is if cells are missing, or its blocks or wrinkles couldn't be" {
  expect is_refused((edit it) => it.green.truncate(63))
  expect is_refused((edit it) => it.weave.across = 9)
  expect not is_refused((edit it) => it.clamps = List.filled(12, it.clamps[0]))
  expect is_refused((edit it) => it.clamps = List.filled(13, it.clamps[0]))
  expect is_refused((edit it) => it.clamps[0].reach.x = 1 << 40)
  expect is_refused((edit it) => it.clamps[0].center.y = Int.min_value())
  expect is_refused((edit it) => it.wrinkles = List.filled(201, it.wrinkles[0]))
  expect is_refused((edit it) => it.wrinkles[0].to.x = F32(-1).sqrt())
}

fn folds_along(lines: [Line]) -> List<Fold> {
  var bundle = Bundle.flat()
  for line in lines { _ = bundle.fold(line.to_crease(), :up) }
  bundle.folds
}

fn left_of(x: F32) -> Line { Line { at: vec2(x, 0), toward_flap: vec2(-1, 0) } }

test "so it is if its folds couldn't have been made" {
  sixteen = folds_along(List.filled_by(16, k => left_of(F32(k + 1) / 32)))
  expect not is_refused((edit it) => it.folds = sixteen)
  expect is_refused((edit it) => it.folds = sixteen + [sixteen[15]])
  expect is_refused((edit it) => it.folds = folds_along(corners_to_the_middle(4)))
  expect is_refused((edit it) => it.folds = folds_along([left_of(3)]))
  expect is_refused((edit it) => it.folds[0].hinge = 2)

  far = Int.max_value()
  crease = Crease.through(Point { x: 0, y: -far }, Point { x: 1, y: -far }) else panic("no line")
  expect is_refused((edit it) => it.folds[0].crease = crease)
}

test "the largest and farthest block that's accepted overflows nothing" {
  var record = sound()
  far = Point { x: 1 << 26, y: 1 << 26 }
  record.clamps = [Clamp { shape: :petal, center: far, reach: far }]
  var piece = record.to_piece() else panic("refused")
  recipes.dip_all(0.1).rush(edit piece)
  expect piece.taken() > 0
}

// The sound record's acts are a fold, a block, three stays and an airing.
fn loses_its_plan(damage: fn(edit List<Act>), standing: Standing = :stopped) -> Bool {
  var record = Record { ..sound(), standing }
  damage(edit record.acts)
  piece = record.to_piece() else panic("refused")
  piece.plan.standing is :missing and piece.plan.acts.is_empty()
}

test "a piece comes back without a whole plan that leads to other folds or blocks" {
  expect not loses_its_plan((edit _) => {}, standing: :whole)
  for at in [0, 1] {
    expect loses_its_plan((edit it) => _ = it.remove(at), standing: :whole)
    expect not loses_its_plan((edit it) => _ = it.remove(at))
  }
}

test "so it does if its plan couldn't be followed, or passes a limit" {
  [fold, :clamp(block), :stay(stay), ..] = sound().acts else panic("other acts")
  far = Crease.through(Point { x: 0, y: 1 << 40 }, Point { x: 1, y: 1 << 40 }) else panic("no line")
  for acts in [
    List.filled(1, Act.open),
    [fold, fold],
    [:clamp(block), fold],
    [fold, :clamp(block), :open],
    [:fold(far, :up, 2)],
    [:unclamp(0, false)],
    List.filled(13, Act.clamp(block)),
    [:clamp(Clamp { ..block, reach: Point { x: 1 << 40, y: 0 } })],
    [:stay(Stay { ..stay, waterlines: [] })],
    [:stay(Stay { ..stay, waterlines: [stay.deepest, far] })],
    [:stay(Stay { ..stay, green: 1 << 56 })],
    [:stay(Stay { ..stay, waterlines: List.filled(36_001, stay.deepest) })],
    [:air(0)],
    [:air(1 << 56)],
    List.filled(201, Act.stay(stay)),
  ] {
    expect loses_its_plan((edit it) => it = acts)
  }

  longest = Stay { ..stay, waterlines: List.filled(180, stay.deepest) }
  expect not loses_its_plan((edit it) => it = List.filled(200, Act.stay(longest)))
}
