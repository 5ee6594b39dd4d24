// What may become of each ingredient when a wetness has to be kept.
import ./figures { Figure }
import ./recipe { Ingredient, IngredientId, Recipe, Slot, StageId }
import ./wishes

pub type Role =
  // A flour, or the wettest ingredient. More or less of it may keep a wetness.
  | adjustable
  // Its grams or its percentage are locked or typed, so there's nothing left to decide.
  | settled
  // It has flour in it, and follows the flour of the stage that it's weighed into.
  | starter
  // It keeps its percentage if the locks allow that at all.
  | flourless

// `fixed` is the figures that are locked or typed.
pub fn role(ingredient: Ingredient, recipe: Recipe, fixed: [Figure]) -> Role {
  is_flour = ingredient.flour > 3 * ingredient.water  // Even a stiff starter is wetter than that.
  if is_flour or is_wettest(ingredient, recipe) { return :adjustable }

  if fixed.has(:total(ingredient.id))
      or fixed.has(:percent(ingredient.id))
      or free_stages(ingredient, recipe, fixed).is_empty() {
    return :settled
  }

  if ingredient.flour > 0 { :starter } else { :flourless }
}

// The wettest that's weighed into the last stage, and any that nothing in the recipe is wetter
// than.
pub fn is_wettest(ingredient: Ingredient, recipe: Recipe) -> Bool {
  if wishes.main_liquid(recipe, recipe.dough()) == some(ingredient.id) { return true }
  ingredient.water > 0
    and recipe.ingredients.all(each => each.water <= ingredient.water or recipe.total(each.id) == 0)
}

// The stages in which the solver may change an ingredient's grams.
pub fn free_stages(ingredient: Ingredient, recipe: Recipe, fixed: [Figure]) -> List<StageId> {
  recipe.stages.map(stage => stage.id).filter(stage => {
    slot = Slot.cell(ingredient.id, stage)
    recipe.amounts.has(slot) and not fixed.has(:amount(slot))
  })
}

// How much of an ingredient is in cells that are locked.
pub fn fixed_tenths(id: IngredientId, recipe: Recipe, fixed: [Figure]) -> Int {
  recipe.stages
    .map(stage => Slot.cell(id, stage.id))
    .filter(slot => fixed.has(:amount(slot)))
    .sum(slot => recipe.tenths(slot))
}
