// What may become of each ingredient when a wetness has to be kept.
import ./figures { Figure }
import ./recipe { Ingredient, IngredientId, Recipe, Slot, StageId }
import ./wishes

pub type Role =
  // A flour, or the wettest ingredient. More or less of it may keep a wetness.
  | adjustable
  // Its grams or its percentage are locked or typed, so there's nothing left to decide.
  | settled
  // It has flour in it, and follows the flour of the stage that it's weighed into.
  | starter
  // It keeps its percentage if the locks allow that at all.
  | flourless

// `fixed` is the figures that are locked or typed.
pub fn role(ingredient: Ingredient, recipe: Recipe, fixed: [Figure]) -> Role {
  is_flour = ingredient.flour > 3 * ingredient.water  // Even a stiff starter is wetter than that.
  if is_flour or is_wettest(ingredient, recipe) { return :adjustable }

  if fixed.has(:total(ingredient.id))
      or fixed.has(:percent(ingredient.id))
      or free_stages(ingredient, recipe, fixed).is_empty() {
    return :settled
  }

  if ingredient.flour > 0 { :starter } else { :flourless }
}

// All that `is_wettest` may say yes to. It holds water, and either nothing that's weighed into the
// last stage is wetter, or as wet and heavier, or else nothing that's weighed anywhere is wetter.
pub spec fn may_be_wettest(id: IngredientId, recipe: Recipe) -> Bool {
  dough = recipe.stages[recipe.stages.size - 1].id
  any wettest in recipe.ingredients {
    leads_dough = recipe.amounts.get(:cell(id, dough)) is some(own)
      and every each in recipe.ingredients {
        if recipe.amounts.get(:cell(each.id, dough)) is some(other) {
          each.water < wettest.water
            or (each.water == wettest.water and other.nanograms <= own.nanograms)
        }
      }

    leads_all = every each in recipe.ingredients {
      each.water <= wettest.water or recipe.total(each.id) == 0
    }

    wettest.id == id and wettest.water > 0 and (leads_dough or leads_all)
  }
}

// The wettest that's weighed into the last stage, and any that nothing in the recipe is wetter
// than.
pub fn is_wettest(ingredient: Ingredient, recipe: Recipe) -> Bool {
  claim if result and recipe.ingredients.has(ingredient) { may_be_wettest(ingredient.id, recipe) }

  if wishes.main_liquid(recipe, recipe.dough()) == some(ingredient.id) { return true }
  ingredient.water > 0
    and recipe.ingredients.all(each => each.water <= ingredient.water or recipe.total(each.id) == 0)
}

// The stages in which the solver may change an ingredient's grams.
pub fn free_stages(ingredient: Ingredient, recipe: Recipe, fixed: [Figure]) -> List<StageId> {
  recipe.stages.map(stage => stage.id).filter(stage => {
    slot = Slot.cell(ingredient.id, stage)
    recipe.amounts.has(slot) and not fixed.has(:amount(slot))
  })
}

// How much of an ingredient is in cells that are locked.
pub fn fixed_tenths(id: IngredientId, recipe: Recipe, fixed: [Figure]) -> Int {
  recipe.stages
    .map(stage => Slot.cell(id, stage.id))
    .filter(slot => fixed.has(:amount(slot)))
    .sum(slot => recipe.tenths(slot))
}
