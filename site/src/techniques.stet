// What the dyer can do to the piece on the bench, at the press of one button.
import ./foldings { Folding }
import ./piece { Piece }
import ./recipes
import ./rules/clamp { Shape }
import ./steps { Step }

pub type Technique =
  | fold(Folding)
  | clamp(Shape)
  | dip_corner
  | dip_edge
  | dip_all
  | unfold
  | open_last_fold
  | air
  | rinse

// `corner` is the corner or edge to dip, or to point a block at. It wraps round the outline.
pub fn Technique.steps(self, piece: Piece, corner: Int) -> List<Step> {
  outline = piece.stack.outline
  match self {
    :fold(folding) if piece.stack.is_flat() => recipes.fold(folding)
    :fold(folding) => [Step.unfold] + recipes.fold(folding)
    :clamp(shape) => {
      middle = outline.middle()
      toward_corner = (outline.corner(corner) - middle).normalize_or_zero()
      radius = outline.margin(middle) * (if shape is :disc | :ring { 0.75 } else { 1.2 })
      [recipes.block(shape, middle, toward_corner * radius)]
    }
    :dip_corner => [recipes.dip_corner(outline, corner, 0.33, 4)]
    :dip_edge => [recipes.dip_edge(outline, corner, 0.2, 4)]
    :dip_all => [recipes.dip_all(5)]
    :unfold => if piece.is_open() { [] } else { [:unfold] }
    :open_last_fold => [:open_last_fold]
    :air => [:air]
    :rinse => [recipes.rinse()]
  }
}

// Whether whatever comes next goes to the next corner, so that dips in a row go round the cloth. An
// airing only stands in for waiting, and so does an Unfold that has nothing to open.
pub fn Technique.moves_on_a_corner(self, piece: Piece) -> Bool {
  match self {
    :air => false
    :unfold => not piece.is_open()
    else => true
  }
}
