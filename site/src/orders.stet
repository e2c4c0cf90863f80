// What a person can ask the dyer to do with one button.
import ./foldings { Folding }
import ./recipes
import ./rules/clamp { Shape }
import ./stack { Stack }
import ./steps { Step }

pub type Order =
  | fold(Folding)
  | clamp(Shape)
  | dip_corner
  | dip_edge
  | dip_all
  | unfold
  | open_last_fold
  | air
  | rinse

// `turn` counts the orders so far, so that dips in a row go round the corners.
pub fn Order.steps(self, stack: Stack, turn: Int) -> List<Step> {
  outline = stack.outline
  match self {
    :fold(folding) if stack.is_flat() => recipes.fold(folding)
    :fold(folding) => [Step.unfold] + recipes.fold(folding)
    :clamp(shape) => {
      middle = outline.middle()
      toward_corner = (outline.corner(turn) - middle).normalize_or_zero()
      radius = outline.margin(middle) * (if shape is :disc | :ring { 0.75 } else { 1.2 })
      [recipes.block(shape, middle, toward_corner * radius)]
    }
    :dip_corner => [recipes.dip_corner(outline, turn, 0.33, 4)]
    :dip_edge => [recipes.dip_edge(outline, turn, 0.2, 4)]
    :dip_all => [recipes.dip_all(5)]
    :unfold => [:unfold]
    :open_last_fold => [:open_last_fold]
    :air => [:air]
    :rinse => [recipes.rinse()]
  }
}
