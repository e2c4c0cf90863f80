import ./bundle { Way }
import ./crease { Crease }

// A cloth of 8 by 8 cells, each 2048 wide, folded in quarters to the right. From the bottom up, its
// layers are columns 6 and 7, columns 1 and 0, columns 2 and 3, and columns 5 and 4.
fn in_quarters(clamps: List<Clamp>) -> Binding {
  var bundle = Bundle.flat()
  for x in [8192, 12_288] {
    line = Crease.through(Point { x, y: 0 }, Point { x, y: 1 }) else panic("no line")
    expect bundle.fold(line, :up)
  }

  Binding { weave: Weave { across: 8, seed: 1 }, bundle, clamps }
}

fn Binding.find_paths(self) -> Paths {
  var paths = Paths {}
  while paths.surveyed < @weave.cell_count() { paths.survey(self, 5) }
  paths
}

fn neighbors(paths: Paths, cell: Int) -> List<Int> {
  paths.links
    .filter(link => link.from == cell or link.to == cell)
    .map(link => link.from + link.to - cell)
    .sorted()
}

test "a cell is linked along its threads, and to the layers on either side" {
  paths = in_quarters([]).find_paths()
  expect neighbors(paths, 8) == [0, 9, 11, 15, 16]
  expect neighbors(paths, 15) == [7, 8, 14, 23]
  expect paths.links.size == 2 * 8 * 7 + 3 * 16
}

test "a clamp cuts off the cells that it covers, in every layer" {
  clamp = Clamp {
    shape: :disc,
    center: Point { x: 15_360, y: 3072 },
    reach: Point { x: 900, y: 0 },
  }

  paths = in_quarters([clamp]).find_paths()
  for cell in 0..64 {
    is_covered = cell is 8 | 11 | 12 | 15
    expect neighbors(paths, cell).is_empty() == is_covered
    expect paths.openings.any(opening => opening.cell == cell) != is_covered
  }
}

test "an inner layer is open only at the rim" {
  paths = Binding { ..in_quarters([]), weave: Weave { across: 16, seed: 1 } }.find_paths()
  in_row = List.filled_by(16, k => paths.openings.first_where(it => it.cell == 80 + k)?.ease else 0)
  rim = rim_ease / 16
  expect in_row[..8] == [rim, 0, 0, rim, rim, 0, 0, rim]
  expect in_row[8..].all(ease => ease == face_ease)
}

test "a hem that ends in the middle of the bundle is closed" {
  var bundle = Bundle.flat()
  for x in [4096, 10_240] {
    line = Crease.through(Point { x, y: 0 }, Point { x, y: 1 }) else panic("no line")
    expect bundle.fold(line, :up)
  }

  // Column 0 is that hem, and shows only at its two ends.
  paths = Binding { weave: Weave { across: 64, seed: 1 }, bundle, clamps: [] }.find_paths()
  expect paths.openings.map(opening => opening.cell).filter(cell => cell % 64 == 0) == [0, 63 * 64]
  expect paths.openings.size == 3166
}

test "a crease that runs through the centers of cells doesn't put an inner layer on a face" {
  // The bottom right quarter is under the other three, so the diagonal leaves it on both faces.
  bundle = bundle_after([
    Move { x: 8, y: 0, turn: 2, way: :up },
    Move { x: 0, y: 8, turn: 4, way: :up },
    Move { x: 8, y: 8, turn: 1, way: :up },
  ])

  paths = Binding { weave: Weave { across: 16, seed: 1 }, bundle, clamps: [] }.find_paths()
  expect paths.openings.filter(it => it.ease == face_ease).map(it => Int(it.cell))
    == List.filled_by(64, k => (8 + k / 8) * 16 + 8 + k % 8)
}

// ## A plain model, in which the cloth is 16 by 16 tiles that are picked up and piled on one another
//
// The claims say what touches in terms of heights and hinges. This knows nothing of those, so it
// checks that they mean what they should.

type Spot = Int where 0 <= it <= 16
type Turn = Int where 0 <= it < 8

// A crease from a corner of a tile, in one of these directions, lays each tile exactly on another.
const headings = [(1, 0), (1, 1), (0, 1), (-1, 1), (-1, 0), (-1, -1), (0, -1), (1, -1)]

data Move { x: Spot, y: Spot, turn: Turn, way: Way }
type Moves = List<Move> where it.size <= 8

// The tiles at each column and row, from the bottom up.
type Piles = Map<(Int, Int), List<Int>>

fn piles_after(moves: [Move]) -> Piles {
  var piles = Piles()
  for tile in 0..256 { piles[(tile % 16, tile / 16)] = [tile] }
  for move in moves {
    (dx, dy) = headings[move.turn]
    var kept = Piles(), lifted = Piles()
    for place, pile in piles {
      (x, y) = place
      to_the_right = (2 * (y - move.y) + 1) * dx - (2 * (x - move.x) + 1) * dy
      jump = to_the_right / (dx * dx + dy * dy)
      if jump > 0 {
        lifted[(x + jump * dy, y - jump * dx)] = pile.reversed()
      } else {
        kept[place] = pile
      }
    }

    for place, flap in lifted {
      rest = copy (kept.get(place) else [])
      kept[place] = if move.way is :up { rest + flap } else { flap + rest }
    }

    piles = kept
  }

  piles
}

fn bundle_after(moves: [Move]) -> Bundle {
  var bundle = Bundle.flat()
  for move in moves {
    (from, (dx, dy)) = (Point { x: move.x * 1024, y: move.y * 1024 }, headings[move.turn])
    line = Crease.through(from, Point { x: from.x + dx, y: from.y + dy }) else panic("no line")
    expect bundle.fold(line, move.way)
  }

  bundle
}

test "the links and openings are exactly those of a pile of tiles" (
  moves: Moves,
  pressed_tiles: [u8; 2],
) {
  piles = piles_after(moves)
  var clamps = List<Clamp>(), pressed = Set<Int>()
  var contacts = List<(Int, Int)>(), outside = List<(Int, Point)>()
  for place, pile in piles {
    (x, y) = place
    center = Point { x: x * 1024 + 512, y: y * 1024 + 512 }
    if pressed_tiles.any(tile => pile.has(tile)) {
      clamps.push(Clamp { shape: :disc, center, reach: Point { x: 500, y: 0 } })
      for tile in pile { pressed.add(tile) }
    }

    is_on_rim = [(x + 1, y), (x - 1, y), (x, y + 1), (x, y - 1)].any(it => not piles.has(it))
    for layer, tile in pile {
      if layer == 0 or layer == pile.size - 1 or is_on_rim { outside.push((tile, center)) }
      if layer > 0 { contacts.push((pile[layer - 1], tile)) }
      if tile % 16 < 15 { contacts.push((tile, tile + 1)) }
      if tile / 16 < 15 { contacts.push((tile, tile + 16)) }
    }
  }

  weave = Weave { across: 16, seed: 1 }
  paths = Binding { weave, bundle: bundle_after(moves), clamps }.find_paths()
  expect paths.links.map(link => (Int(link.from), Int(link.to))).sorted()
    == contacts.filter(((a, b)) => not pressed.has(a) and not pressed.has(b)).sorted()
  expect paths.openings.map(opening => (Int(opening.cell), opening.at))
    == outside.filter(((tile, _)) => not pressed.has(tile)).sorted_by(((tile, _)) => tile)
}
