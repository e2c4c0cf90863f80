// What a person can ask of the studio, for other tests to use. An order can hold a plan, and a
// generated one would hold a plan that no piece ever had.
import ./recipes { Recipe }
import ./studio { Studio }
import ./techniques { Technique }

pub type Wish =
  | technique(Technique)
  | new_cloth
  | recipe(Recipe)
  | take_down(id: u32)
  | make_again
  | make_to(step: u8)

pub fn Wish.ask(self, edit studio: Studio) {
  match self {
    :technique(technique) => studio.ask(:technique(technique))
    :new_cloth => studio.ask(:new_cloth)
    :recipe(recipe) => studio.make_recipe(recipe)
    :take_down(id) => studio.ask(:take_down(id))
    :make_again => studio.make_again()
    :make_to(step) => studio.make_again(last_step: step)
  }
}
