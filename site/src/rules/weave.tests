test "a cell's center is in that cell" (weave: Weave, number: u32) {
  cell = Int(number) % weave.cell_count()
  expect weave.cell_at(weave.center_of(cell)) == cell
}

test "cells are numbered in rows" {
  weave = Weave { across: 4, seed: 1 }
  expect weave.center_of(6) == Point { x: 10_240, y: 6144 }
  expect weave.cell_at(Point { x: 4095, y: 4096 }) == 4
  expect weave.cell_at(Point { x: 16_383, y: 16_383 }) == 15
}
