import ./bundle { Way, is_on_cloth }
import ./crease { Crease }

// A cloth of 8 by 8 cells, each 2048 wide, folded in quarters to the right. From the bottom up, its
// layers are columns 6 and 7, columns 1 and 0, columns 2 and 3, and columns 5 and 4.
fn in_quarters(clamps: List<Clamp>) -> Binding {
  var bundle = Bundle.flat()
  for x in [8192, 12_288] {
    line = Crease.through(Point { x, y: 0 }, Point { x, y: 1 }) else panic("no line")
    expect bundle.fold(line, :up)
  }

  Binding { weave: Weave { across: 8, seed: 1 }, bundle, clamps }
}

fn Binding.find_paths(self) -> Paths {
  var paths = Paths {}
  while paths.surveyed < @weave.cell_count() { paths.survey(self, 5) }
  paths
}

fn neighbors(paths: Paths, cell: Int) -> List<Int> {
  paths.links
    .filter(link => link.from == cell or link.to == cell)
    .map(link => link.from + link.to - cell)
    .sorted()
}

test "a cell is linked along its threads, and to the layers on either side" {
  paths = in_quarters([]).find_paths()
  expect neighbors(paths, 8) == [0, 9, 11, 15, 16]
  expect neighbors(paths, 15) == [7, 8, 14, 23]
  expect paths.links.size == 2 * 8 * 7 + 3 * 16
}

test "a clamp cuts off the cells that it covers, in every layer" {
  clamp = Clamp {
    shape: :disc,
    center: Point { x: 15_360, y: 3072 },
    reach: Point { x: 900, y: 0 },
  }

  paths = in_quarters([clamp]).find_paths()
  for cell in 0..64 {
    is_covered = cell is 8 | 11 | 12 | 15
    expect neighbors(paths, cell).is_empty() == is_covered

    // Columns 5 and 6 are folded around columns 1 and 2, which show only at their ends.
    is_wrapped = cell % 8 is 1 | 2 and cell / 8 is 1..=6
    expect paths.openings.any(opening => opening.cell == cell) != (is_covered or is_wrapped)
  }
}

test "an inner layer is open only at the rim, and not where it's wrapped" {
  paths = Binding { ..in_quarters([]), weave: Weave { across: 16, seed: 1 } }.find_paths()
  in_row = List.filled_by(16, k => paths.openings.first_where(it => it.cell == 80 + k)?.ease else 0)
  rim = rim_ease / 16
  expect in_row[..8] == [rim, 0, 0, 0, 0, 0, 0, rim]
  expect in_row[8..].all(ease => ease == face_ease)
}

test "every crease of an accordion is open" {
  bundle = bundle_after(List.filled_by(7, k => {
    Move { x: 2 * k + 2, y: 0, turn: 2, way: if k % 2 == 0 { :up } else { :down } }
  }))

  paths = Binding { weave: Weave { across: 64, seed: 1 }, bundle, clamps: [] }.find_paths()
  for column in 8..56 {
    expect paths.openings.any(it => it.cell == 32 * 64 + column) == (column % 8 is 0 | 7)
  }
}

test "a hem that ends in the middle of the bundle is closed" {
  var bundle = Bundle.flat()
  for x in [4096, 10_240] {
    line = Crease.through(Point { x, y: 0 }, Point { x, y: 1 }) else panic("no line")
    expect bundle.fold(line, :up)
  }

  // Column 0 is that hem, and shows only at its two ends.
  paths = Binding { weave: Weave { across: 64, seed: 1 }, bundle, clamps: [] }.find_paths()
  expect paths.openings.map(opening => opening.cell).filter(cell => cell % 64 == 0) == [0, 63 * 64]
  expect paths.openings.size == 3166
}

test "a crease that runs through the centers of cells doesn't put an inner layer on a face" {
  // The bottom right quarter is under the other three, so the diagonal leaves it on both faces.
  bundle = bundle_after([
    Move { x: 8, y: 0, turn: 2, way: :up },
    Move { x: 0, y: 8, turn: 4, way: :up },
    Move { x: 8, y: 8, turn: 1, way: :up },
  ])

  paths = Binding { weave: Weave { across: 16, seed: 1 }, bundle, clamps: [] }.find_paths()
  expect paths.openings.filter(it => it.ease == face_ease).map(it => Int(it.cell))
    == List.filled_by(64, k => (8 + k / 8) * 16 + 8 + k % 8)
}

// ## A plain model, in which the cloth is 16 by 16 tiles that are picked up and piled on one another
//
// The claims say what touches in terms of heights and hinges. This knows nothing of those, so it
// checks that they mean what they should.

type Spot = Int where 0 <= it <= 16
type Turn = Int where 0 <= it < 8

// A crease from a corner of a tile, in one of these directions, lays each tile exactly on another.
const headings = [(1, 0), (1, 1), (0, 1), (-1, 1), (-1, 0), (-1, -1), (0, -1), (1, -1)]

data Move { x: Spot, y: Spot, turn: Turn, way: Way }
type Moves = List<Move> where it.size <= 8

// A diagonal crease folds a tile onto itself, so each is cut like a cake into eight scraps, which
// no crease can divide. A tile is 8 wide, and these are where its scraps lie. The first speaks for
// it.
const scrap_places = [(5, 7), (3, 7), (1, 5), (1, 3), (3, 1), (5, 1), (7, 3), (7, 5)]

// `shut` has the places beside a scrap that other cloth has been bent in front of.
data Scrap { tile: Int, is_first: Bool, shut: List<(Int, Int)> = [] }

// A flat piece of the cloth, as the scrap at each place.
type Sheet = Map<(Int, Int), Scrap>

fn beside(place: (Int, Int)) -> List<(Int, Int)> {
  (x, y) = place
  [(x + 8, y), (x - 8, y), (x, y + 8), (x, y - 8)]
}

// How far into the flap a place is. It's negative on the other side.
fn Move.jump(self, place: (Int, Int)) -> Int {
  (dx, dy) = headings[@turn]
  2 * ((place.1 - 8 * @y) * dx - (place.0 - 8 * @x) * dy) / (dx * dx + dy * dy)
}

fn Move.mirror(self, place: (Int, Int)) -> (Int, Int) {
  (dx, dy) = headings[@turn]
  (place.0 + @jump(place) * dy, place.1 - @jump(place) * dx)
}

// The sheets from the bottom up.
fn sheets_after(moves: [Move]) -> List<Sheet> {
  var whole = Sheet()
  for tile in 0..256 {
    for k, offset in scrap_places {
      whole[(tile % 16 * 8 + offset.0, tile / 16 * 8 + offset.1)] = Scrap { tile, is_first: k == 0 }
    }
  }

  var sheets: List<Sheet> = [whole]
  for move in moves {
    // Tucking a flap under is laying it on top of a bundle that's upside down.
    sheets = if move.way is :up {
      fold_up(sheets, move)
    } else {
      fold_up(sheets.reversed(), move).reversed()
    }
  }

  sheets
}

// Each sheet that crosses the crease is bent around all those that were on top of it.
fn fold_up(sheets: [Sheet], move: Move) -> List<Sheet> {
  var staying = List<Sheet>(), flaps = List<Sheet>()
  for layer, sheet in sheets {
    var kept = Sheet(), lifted = Sheet()
    for place, scrap in sheet {
      is_lifted = move.jump(place) > 0
      shut = scrap.shut + beside(place).filter(it => {
        (move.jump(it) > 0) != is_lifted
          and sheets[..layer].any(outer => outer.has(it) and outer.has(move.mirror(it)))
      })

      if is_lifted {
        lifted[move.mirror(place)] = Scrap { ..scrap, shut: shut.map(it => move.mirror(it)) }
      } else {
        kept[place] = Scrap { ..scrap, shut }
      }
    }

    staying.push(kept)
    flaps.push(lifted)
  }

  (staying + flaps.reversed()).filter(sheet => sheet.size > 0)
}

// The scraps at each place, from the bottom up.
fn piles_after(moves: [Move]) -> Map<(Int, Int), List<Scrap>> {
  var piles = Map<(Int, Int), List<Scrap>>()
  for sheet in sheets_after(moves) {
    for place, scrap in sheet { piles.get_or_insert(place, []).push(scrap) }
  }

  piles
}

fn bundle_after(moves: [Move]) -> Bundle {
  var bundle = Bundle.flat()
  for move in moves {
    (from, (dx, dy)) = (Point { x: move.x * 1024, y: move.y * 1024 }, headings[move.turn])
    line = Crease.through(from, Point { x: from.x + dx, y: from.y + dy }) else panic("no line")
    expect bundle.fold(line, move.way)
  }

  bundle
}

test "the links and openings are exactly those of a pile of tiles" (
  moves: Moves,
  pressed_tiles: [u8; 2],
) {
  piles = piles_after(moves)
  var centers = List.filled(256, Point { x: 0, y: 0 })
  var contacts = List<(Int, Int)>(), outside = List<(Int, Bool)>()
  for place, pile in piles {
    (x, y) = place
    for layer, scrap in pile {
      if not scrap.is_first { continue }
      (tile, is_on_a_face) = (scrap.tile, layer == 0 or layer == pile.size - 1)
      centers[tile] = Point { x: x.floor_div(8) * 1024 + 512, y: y.floor_div(8) * 1024 + 512 }
      is_on_rim = beside(place).any(it => not piles.has(it) and not scrap.shut.has(it))
      if is_on_a_face or is_on_rim { outside.push((tile, is_on_a_face)) }
      if pile.get(layer + 1) is some(above) { contacts.push((tile, above.tile)) }
      if tile % 16 < 15 { contacts.push((tile, tile + 1)) }
      if tile / 16 < 15 { contacts.push((tile, tile + 16)) }
    }
  }

  reach = Point { x: 500, y: 0 }
  clamps = pressed_tiles.map(tile => Clamp { shape: :disc, center: centers[tile], reach })
  is_free = centers.map(center => clamps.all(clamp => clamp.center != center))
  weave = Weave { across: 16, seed: 1 }
  paths = Binding { weave, bundle: bundle_after(moves), clamps }.find_paths()
  expect paths.links.map(link => (Int(link.from), Int(link.to))).sorted()
    == contacts.filter(((a, b)) => is_free[a] and is_free[b]).sorted()
  expect paths.openings.map(opening => (Int(opening.cell), opening.ease == face_ease))
    == outside.filter(((tile, _)) => is_free[tile]).sorted()
  expect paths.openings.all(opening => opening.at == centers[opening.cell])
}

// The model keeps track of bends as they're made, much as the code does. This looks only at the
// finished bundle, where a thread that joins two tiles of one pile goes round all those between.
test "no cell is open on a side where a thread goes round it" (moves: Moves) {
  bundle = bundle_after(moves.map(move => Move { ..move, turn: move.turn / 2 * 2 }))
  binding = Binding { weave: Weave { across: 16, seed: 1 }, bundle, clamps: [] }
  places = List.filled_by(256, tile => bundle.place_of(binding.weave.center_of(tile)))
  var shut = Set<(Int, Point)>()
  for tile, place in places {
    center = binding.weave.center_of(tile)
    for (x, y) in [(1, 0), (0, 1)] {
      next = Point { x: center.x + 1024 * x, y: center.y + 1024 * y }
      other = bundle.place_of(next)
      if not is_on_cloth(next) or other.at != place.at { continue }
      bend = bundle.place_of(Point { x: center.x + 511 * x, y: center.y + 511 * y }).at
      side = Point { x: (bend.x - place.at.x) / 511, y: (bend.y - place.at.y) / 511 }
      for inner, it in places {
        if it.at == place.at and (it.height - place.height) * (it.height - other.height) < 0 {
          shut.add((inner, side))
        }
      }
    }
  }

  expect binding.find_paths().openings.all(opening => {
    opening.ease == face_ease or [(1, 0), (-1, 0), (0, 1), (0, -1)].any(((x, y)) => {
      outside = Point { x: opening.at.x + 1024 * x, y: opening.at.y + 1024 * y }
      places.all(it => it.at != outside) and not shut.has((opening.cell, Point { x, y }))
    })
  })
}

// ## Creases at any angle

type Near = Int where -4 <= it <= 4

// The last quarter of the cloth is under the others, so it's outside them in any fold that's laid
// on top. The crease goes through a point at or beside the center of a cell in that quarter.
test "a fold leaves only its outer layer on the faces, wherever it crosses a cell" (
  beside: [Near; 2],
  heading: [Near; 2],
) {
  var bundle =
    bundle_after([Move { x: 8, y: 0, turn: 2, way: :up }, Move { x: 0, y: 8, turn: 4, way: :up }])
  from = Point { x: 12_800 + beside[0], y: 12_800 + beside[1] }
  crease =
    Crease.through(from, Point { x: from.x + heading[0], y: from.y + heading[1] }) else return
  expect bundle.fold(crease, :up)
  paths = Binding { weave: Weave { across: 16, seed: 1 }, bundle, clamps: [] }.find_paths()

  // Further from the crease, the flap may not cover the layers under it.
  for opening in paths.openings {
    if opening.ease != face_ease
        or (opening.at.x - from.x).abs() > 1100
        or (opening.at.y - from.y).abs() > 1100 {
      continue
    }

    expect opening.cell % 16 >= 8 and opening.cell / 16 >= 8
  }
}
