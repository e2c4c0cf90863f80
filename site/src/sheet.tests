import html
import ./plan { Plan }
import ./recipes
import ./rules/weave { Weave }
import ./steps { Step }

// The second corner is at the top right.
fn with_a_blue_corner() -> Piece {
  var piece = Piece(Weave { across: 32, seed: 1 })
  dyeing = [recipes.dip_corner(piece.stack.outline, 1, 0.33, 4), Step.pause(9)]
  for it in dyeing + recipes.fold(:squares) { it.rush(edit piece) }
  piece
}

pub fn tags_in(sheet: Str, name: Str) -> List<html.Tag> {
  html.tokens(sheet)
    .filter_map(it => if it is :start(tag) and tag.name == name { tag } else { none })
}

// The color of a cell in the picture, whose rows begin 48 bytes in and are each 6 bytes longer.
pub fn color_in(sheet: Str, column: Int, row: Int) -> (Int, Int, Int) {
  source = tags_in(sheet, "img")[0].get("src")?.strip_prefix("data:image/png;base64,")
  file = codec.from_base64(source else "") else panic("no picture")
  width = Int(file.be32(16) else 0)
  at = 49 + row * (3 * width + 6) + 3 * column
  (file[at], file[at + 1], file[at + 2])
}

test "a folded piece's sheet shows the whole square, with its dipped corner where it opens" {
  sheet = sheet_for(with_a_blue_corner()).into_text()
  (red, green, blue) = color_in(sheet, 29, 2)
  expect red < green < blue and red < 60
  for (column, row) in [(2, 2), (2, 29), (29, 29), (31, 31)] {
    expect color_in(sheet, column, row) == (243, 240, 231)
  }
}

test "it has each step with its drawing, the ledger and the warning, and loads nothing" {
  piece = with_a_blue_corner()
  sheet = sheet_for(piece).into_text()
  expect tags_in(sheet, "li").size == 8 and tags_in(sheet, "svg").size == 8
  expect sheet.contains("<b>1.</b> Dip it 37.3 cm deep for 4.0 s.")
  expect sheet.contains("<b>8.</b> Fold under a flap of 20.0 cm, leaving 16 layers.")
  expect tags_in(sheet, "path").map(tag => copy (tag.get("d") else ""))
    == cards_for(piece).flat_map(card => card.marks.map(mark => mark.path))

  taken = Ledger.of(piece).taken
  expect 500 < taken < 1000
  expect sheet.contains("{taken} mg from the vat = 0 green + {taken} blue + 0 rinsed")
  expect sheet.contains("only compare one dip with another. They aren't a real vat's.")
  expect not ["http", "href", "url(", "@import", "<script"].any(it => sheet.contains(it))
}

test "it says so if the piece has no plan" {
  cloth = with_a_blue_corner().cloth
  piece =
    Piece.restored(cloth, [], Plan.restored([], :missing, cloth.binding)) else panic("refused")
  sheet = sheet_for(piece).into_text()
  expect sheet.contains("This piece has no plan") and tags_in(sheet, "li").is_empty()
}
