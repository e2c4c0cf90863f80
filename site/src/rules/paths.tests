import ./crease { Crease }

// A cloth of 8 by 8 cells, each 2048 wide, folded in quarters to the right. From the bottom up, its
// layers are columns 6 and 7, columns 1 and 0, columns 2 and 3, and columns 5 and 4.
fn in_quarters(clamps: List<Clamp>) -> Binding {
  var bundle = Bundle.flat()
  for x in [8192, 12_288] {
    line = Crease.through(Point { x, y: 0 }, Point { x, y: 1 }) else panic("no line")
    expect bundle.fold(line, :up)
  }

  Binding { weave: Weave { across: 8, seed: 1 }, bundle, clamps }
}

fn Binding.find_paths(self) -> Paths {
  var paths = Paths {}
  while paths.surveyed < @weave.cell_count() { paths.survey(self, 5) }
  paths
}

fn neighbors(paths: Paths, cell: Int) -> List<Int> {
  paths.links
    .filter(link => link.from == cell or link.to == cell)
    .map(link => link.from + link.to - cell)
    .sorted()
}

test "a cell is linked along its threads, and to the layers on either side" {
  paths = in_quarters([]).find_paths()
  expect neighbors(paths, 8) == [0, 9, 11, 15, 16]
  expect neighbors(paths, 15) == [7, 8, 14, 23]
  expect paths.links.size == 2 * 8 * 7 + 3 * 16
}

test "a clamp cuts off the cells that it covers, in every layer" {
  clamp = Clamp {
    shape: :disc,
    center: Point { x: 15_360, y: 3072 },
    reach: Point { x: 900, y: 0 },
  }

  paths = in_quarters([clamp]).find_paths()
  for cell in 0..64 {
    is_covered = cell is 8 | 11 | 12 | 15
    expect neighbors(paths, cell).is_empty() == is_covered
    expect paths.openings.any(opening => opening.cell == cell) != is_covered
  }
}

test "an inner layer is open only at the rim" {
  paths = Binding { ..in_quarters([]), weave: Weave { across: 16, seed: 1 } }.find_paths()
  in_row = List.filled_by(16, k => paths.openings.first_where(it => it.cell == 80 + k)?.ease else 0)
  rim = rim_ease / 16
  expect in_row[..8] == [rim, 0, 0, rim, rim, 0, 0, rim]
  expect in_row[8..].all(ease => ease == face_ease)
}

test "a hem that ends in the middle of the bundle is closed" {
  var bundle = Bundle.flat()
  for x in [4096, 10_240] {
    line = Crease.through(Point { x, y: 0 }, Point { x, y: 1 }) else panic("no line")
    expect bundle.fold(line, :up)
  }

  // Column 0 is that hem, and shows only at its two ends.
  paths = Binding { weave: Weave { across: 64, seed: 1 }, bundle, clamps: [] }.find_paths()
  expect paths.openings.map(opening => opening.cell).filter(cell => cell % 64 == 0) == [0, 63 * 64]
  expect paths.openings.size == 3166
}
