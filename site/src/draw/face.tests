// The color that a cell is drawn in, once its dye has been through the texture.
fn shown(cell: Cell) -> Rgb {
  [r, g, b, a] = [0, 8, 16, 24].map(shift => F32((pack(cell) >> shift) & 255) / 255) else never
  roots = rgba(r, g, b, a)
  tint(roots * roots * deepest)
}

test "each kind of dye is drawn in the color that the ledger counts it under" {
  expect shown(Cell {}) == undyed
  for green in [shown(Cell { wet: 30_000 }), shown(Cell { green: 30_000 })] {
    expect green.g > green.b * 1.5
  }

  for blue in [shown(Cell { loose: 30_000 }), shown(Cell { blue: 30_000 })] {
    expect blue.b > blue.g > blue.r
  }
}

test "more blue is never drawn paler, however many dips it took" (amount: u32, more: u16) {
  expect shown(Cell { blue: Int(amount) + more }).r <= shown(Cell { blue: amount }).r
}
