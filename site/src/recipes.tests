import ./samples

test "every recipe leaves a flat cloth with deep blue, pale cloth and nothing green" {
  for recipe in Recipe.all {
    cloth = samples.dye(recipe, 48, 1).cloth
    expect cloth.binding.bundle.folds.is_empty()
    expect cloth.dye.cells.count(cell => cell.blue > 30_000) > 200
    expect cloth.dye.cells.count(cell => cell.blue < 15_000) > 100
    expect cloth.dye.cells.all(cell => cell.green == 0 and cell.wet == 0)
    expect cloth.dye.rinse > 0
  }
}
