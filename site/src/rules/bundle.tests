fn point(x: Int, y: Int) -> Point { Point { x, y } }

// An upright crease that lifts whatever is to its left.
fn left_of(x: Int) -> Crease {
  Crease.through(point(x, 0), point(x, 1)) else panic("no line")
}

fn pleated(first: Way, second: Way) -> Bundle {
  var bundle = Bundle.flat()
  expect bundle.fold(left_of(4000), first) and bundle.fold(left_of(8000), second)
  bundle
}

test "pleats stack their panels in order" {
  bundle = pleated(:up, :down)
  expect bundle.place_of(point(1000, 5)).at == point(9000, 5)
  expect bundle.point_above(point(1000, 5)) == point(7000, 5)
  expect bundle.point_above(point(7000, 5)) == point(9000, 5)
  expect bundle.point_above(point(9000, 5)) is none
}

test "a roll wraps its first panel inside" {
  bundle = pleated(:up, :up)
  expect bundle.point_above(point(9000, 5)) == point(1000, 5)
  expect bundle.point_above(point(1000, 5)) == point(7000, 5)
  lowest = [1000, 7000, 9000].map(x => bundle.is_lowest(bundle.place_of(point(x, 5))))
  expect lowest == [false, false, true]
}

test "a fold uncovers the table where its flap was" {
  bundle = pleated(:up, :down)
  expect [7999, 8001, 16_383, 16_384].map(x => bundle.covers(point(x, 5)))
    == [false, true, true, false]
}

test "a bundle takes only so many folds" {
  var bundle = Bundle.flat()
  for k in 0..max_folds { expect bundle.fold(left_of(500 * (k + 1)), :up) }
  expect not bundle.fold(left_of(9000), :up)
  expect bundle.opened(bundle.place_of(point(3, 4))) == Place { at: point(3, 4), height: 0 }
}

type Coordinate = Int where 0 <= it < width
data Move { xs: [Coordinate; 2], ys: [Coordinate; 2], way: Way }

// The proof says nothing about a call that overflows, so this tries real sizes.
test "any folds across the cloth can be opened again" (
  moves: List<Move>,
  x: Coordinate,
  y: Coordinate,
) {
  var bundle = Bundle.flat()
  for move in moves {
    line =
      Crease.through(point(move.xs[0], move.ys[0]), point(move.xs[1], move.ys[1])) else continue
    _ = bundle.fold(line, move.way)
  }

  place = bundle.place_of(point(x, y))
  expect bundle.covers(place.at)
  expect bundle.opened(place) == Place { at: point(x, y), height: 0 }
  if bundle.point_above(point(x, y)) is some(above) { expect bundle.place_of(above).at == place.at }
}
