import ./bundle { width }
import ./crease { Point }

fn line(x1: Int, y1: Int, x2: Int, y2: Int) -> Crease {
  Crease.through(Point { x: x1, y: y1 }, Point { x: x2, y: y2 }) else panic("no line")
}

fn below(y: Int) -> Crease { line(0, y, 1, y) }

fn Cloth.wait(edit self, bath: Bath, steps: Int) {
  for _ in 0..steps { _ = @step(bath) }
}

fn Cloth.dye_at(self, column: Int, row: Int) -> Int {
  cell = @dye.cells[row * @binding.weave.across + column]
  cell.wet + cell.green + cell.blue + cell.loose
}

fn plain(across: Int) -> Cloth { Cloth(Weave { across, seed: 7 }) }

// Eight layers, of eight columns each.
fn pleated() -> Cloth {
  var cloth = plain(64)
  for k in 1..8 {
    expect cloth.fold(line(k * 2048, 0, k * 2048, 1), if k % 2 == 1 { :up } else { :down })
  }

  cloth
}

test "dye climbs above the waterline, weakens as it goes, and stops" {
  var cloth = pleated()
  cloth.wait(:vat(below(width * 3 / 4)), 200)
  column = [52, 47, 44, 10].map(row => cloth.dye_at(28, row))
  expect column[0] > column[1] > column[2] > column[3] == 0
}

test "dye soaks through the touching layers, and fades toward the inner ones" {
  var cloth = pleated()
  cloth.wait(:vat(below(0)), 40)
  layers = List.filled_by(8, layer => cloth.dye_at(layer * 8 + 4, 32))
  expect layers[0] > layers[1] > layers[2] > layers[3] > 0
  expect layers[7] > layers[6] > layers[5] > layers[4] > 0
}

test "the vat doesn't reach a crease that other layers are folded around" {
  // Halving it four times wraps seven layers around the crease between columns 207 and 208.
  var cloth = plain(256)
  for x in [8192, 12_288, 14_336, 15_360] { expect cloth.fold(line(x, 0, x, 1), :up) }
  while not cloth.is_ready() { _ = cloth.step(:air) }
  _ = cloth.step(:vat(below(0)))
  expect cloth.dye_at(240, 128) > 0 and cloth.dye_at(207, 128) + cloth.dye_at(208, 128) == 0
}

test "a stick across the bundle stays white, and keeps the dye from climbing past it" {
  var cloth = pleated()
  center = Point { x: 15_360, y: 12_032 }
  cloth.set_clamps([Clamp { shape: :stick, center, reach: Point { x: 2000, y: 0 } }])
  cloth.wait(:vat(below(12_288)), 200)
  for column in 0..64 {
    expect cloth.dye_at(column, 48) > 0
    for row in 0..48 { expect cloth.dye_at(column, row) == 0 }
  }
}

test "air turns green to blue, but only where the cloth is open to it" {
  var cloth = pleated()
  cloth.wait(:vat(below(0)), 100)
  expect cloth.dye.cells.all(cell => cell.blue == 0 and cell.green > 0)
  cloth.wait(:air, 100)
  expect cloth.dye.cells[32 * 64 + 4].blue > 0 and cloth.dye.cells[32 * 64 + 28].blue == 0
  while cloth.unfold() is not none {}
  cloth.wait(:air, 600)
  expect cloth.dye.cells.all(cell => cell.blue > 0 and cell.green == 0 and cell.wet == 0)
}

fn blue_after(steps: [(Bath, Int)]) -> Int {
  var cloth = plain(4)
  for (bath, count) in steps { cloth.wait(bath, count) }
  cloth.dye.cells.sum(cell => cell.blue)
}

test "two dips with an airing between are deeper than one long dip" {
  vat = Bath.vat(below(0))
  airing = (Bath.air, 700)
  expect blue_after([(vat, 400), airing, (vat, 400), airing])
    > blue_after([(vat, 800), airing]) * 3 / 2
}

test "a rinse takes the loose dye, and takes the green if it comes before the airing" {
  dip = (Bath.vat(below(0)), 300)
  airing = (Bath.air, 700)
  rinse = (Bath.rinse(below(0)), 300)
  expect blue_after([dip, airing, rinse]) == blue_after([dip, airing])
  expect blue_after([dip, rinse, airing]) < blue_after([dip, airing]) / 4

  var cloth = plain(4)
  for (bath, count) in [dip, airing] { cloth.wait(bath, count) }
  loose = cloth.dye.cells.sum(cell => cell.loose)
  cloth.wait(rinse.0, rinse.1)
  expect cloth.dye.rinse == loose > 0
}

type Coordinate = Int where 0 <= it < width

type Move =
  | fold(xs: [Coordinate; 4], way: Way)
  | unfold
  | clamp(xs: [Coordinate; 3], shape: clamp.Shape)
  | dip(Coordinate)
  | rinse(Coordinate)
  | air

test "the dye adds up whatever the dyer does" (moves: List<Move>) {
  var cloth = plain(6)
  for move in moves {
    match move {
      :fold(xs, way) => {
        (from, to) = (Point { x: xs[0], y: xs[1] }, Point { x: xs[2], y: xs[3] })
        if Crease.through(from, to) is some(crease) { _ = cloth.fold(crease, way) }
      }
      :unfold => _ = cloth.unfold()
      :clamp(xs, shape) => {
        (center, reach) = (Point { x: xs[0], y: xs[1] }, Point { x: xs[2], y: 0 })
        cloth.set_clamps([Clamp { shape, center, reach }])
      }
      :dip(y) => cloth.wait(:vat(below(y)), 5)
      :rinse(y) => cloth.wait(:rinse(below(y)), 5)
      :air => cloth.wait(:air, 5)
    }
  }

  in_cloth = List.filled_by(36, k => cloth.dye_at(k % 6, k / 6)).sum()
  expect 36 * dye.supply_per_cell - cloth.dye.vat == in_cloth + cloth.dye.rinse
}

// The other tests use coarser cloth, whose threads and edges are scaled to match.
test "on the page's own cloth, dye soaks into every layer along the threads and across them" {
  var cloth = plain(256)
  for x in [8192, 12_288] { expect cloth.fold(line(x, 0, x, 1), :up) }
  while not cloth.is_ready() { _ = cloth.step(:air) }
  expect cloth.paths.links.all(link => link.ease > 0)
  expect cloth.paths.openings.all(opening => opening.ease > 0)

  // Rows 192 and below are under the surface.
  cloth.wait(:vat(below(width * 3 / 4)), 30)
  for column in 0..256 {
    expect cloth.dye_at(column, 224) > cloth.dye_at(column, 191) > cloth.dye_at(column, 100) == 0
  }
}

// The links are swept in order, which on its own would carry dye further one way than the other.
test "dye soaks as far down from a surface as it climbs up from one" {
  var climbing = plain(128), sinking = plain(128)
  climbing.wait(:vat(below(width / 2)), 100)
  sinking.wait(:vat(line(1, width / 2, 0, width / 2)), 100)

  // The faint edge of the stain shows a bias most. Sweeping one way makes it differ by over half.
  for (rows_away, parts) in [(1, 50), (5, 5)] {
    up = List.filled_by(128, column => climbing.dye_at(column, 63 - rows_away)).sum()
    down = List.filled_by(128, column => sinking.dye_at(column, 64 + rows_away)).sum()
    expect up > 0 and (up - down).abs() < up / parts
  }
}

test "the part of a cloth that's above a tub is aired, and the part that's in it isn't" {
  var cloth = plain(4)
  cloth.wait(:vat(below(0)), 50)
  cloth.wait(each(Bath.vat(below(width / 2)), Bath.rinse(below(width / 2))), 20)
  expect cloth.dye.cells.map(cell => cell.blue > 0) == List.filled(8, true) + List.filled(8, false)
}

test "buried fibers go on taking up dye after the bundle leaves the vat" {
  var cloth = pleated()
  cloth.wait(:vat(below(0)), 40)
  before = cloth.dye.cells[32 * 64 + 28].green
  cloth.wait(:air, 10)
  expect cloth.dye.cells[32 * 64 + 28].green > before
}

test "a rinse straight after a dip takes the liquid out of the cloth" {
  var cloth = plain(4)
  cloth.wait(:vat(below(0)), 50)
  wet = cloth.dye.cells.sum(cell => cell.wet)
  cloth.wait(:rinse(below(0)), 40)
  expect cloth.dye.cells.all(cell => cell.wet == 0) and cloth.dye.rinse > wet > 0
}

test "a vat weakens as it's used, and can be used up without the sums going wrong" {
  var cloth = plain(1), gains = List<Int>()
  for _ in 0..200 {
    before = cloth.dye.vat
    cloth.wait(:vat(below(0)), 100)
    cloth.wait(:air, 400)
    gains.push(before - cloth.dye.vat)
  }

  expect gains[0] > gains[1] > gains[2] > gains[199] == 0
  expect cloth.dye_at(0, 0) == dye.supply_per_cell - cloth.dye.vat
}

test "a step says whether it moved any dye, right up to when a wet bundle has settled" {
  var cloth = plain(16), moving = 0
  for x in [8192, 12_288] { expect cloth.fold(line(x, 0, x, 1), :up) }
  expect not cloth.step(:air) and not cloth.step(:rinse(below(0)))
  cloth.wait(:vat(below(width / 2)), 900)
  for _ in 0..6000 {
    before = copy cloth.dye
    has_moved = cloth.step(:air)
    expect has_moved == (cloth.dye != before)
    if has_moved { moving += 1 }
  }

  expect 60 < moving < 6000 and cloth.dye.cells.any(cell => cell.green > 0)
}
