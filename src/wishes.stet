// Locks seldom settle every weight. This decides what else stays as it was, most important first.
import ./excess { Base }
import ./figures { Figure }
import ./measures { Measure, Space, part_in }
import ./recipe { Ingredient, IngredientId, Recipe, Slot, Stage, StageId }
import ./solver { Goal, least_grams }

pub type Preference = same_weights | same_proportions

// Typing an ingredient's grams changes that ingredient, unless its percentage is locked. Typing
// anything else adjusts the recipe as a whole.
pub fn preference_after(typed: Figure, locks: [Figure]) -> Preference {
  id = typed.grams_of() else return :same_proportions
  if locks.has(:percent(id)) { :same_proportions } else { :same_weights }
}

// A goal that a ratio stays as it is now, unless it's a ratio to too little to be shown.
pub fn same_ratio(space: Space, part: Measure, whole: Measure) -> Goal? {
  start = space.start()
  whole_grams = space.value(whole, start)
  if whole_grams < least_grams - 2e-6 { return none }
  :ratio(part, whole, space.value(part, start) / whole_grams)
}

pub fn same_wetness(space: Space, stage: StageId) -> Goal? {
  same_ratio(space, part_in(:water, stage), part_in(:flour, stage))
}

// If a lock forces some amount to move, the ones at the end of this list go first.
pub fn same_weights(recipe: Recipe, locks: [Figure]) -> List<Goal> {
  main_flour = recipe.ingredients.max_by(each => recipe.total(each.id) * each.flour)?.id
  liquid = main_liquid(recipe, recipe.dough())
  slots = recipe.amounts.keys().sorted_by(slot => match slot {
    :kept(_) => (0, 0, 0)
    :cell(id, stage) => {
      rank = if locks.has(:percent(id)) {
        4  // It has to follow the flour.
      } else if some(id) == liquid {
        3
      } else if some(id) == main_flour {
        2
      } else {
        1
      }

      (rank, Int(recipe.position(stage)), -recipe.nanograms(slot))
    }
  })

  slots.map(slot => same_amount(recipe, slot))
}

// Each early stage's own recipe, then its share of the dough, then the dough's percentages and
// wetness, then its weight, and last what's kept back.
pub fn same_proportions(recipe: Recipe, dough_grams: F64) -> List<Goal> {
  space = Space.new(recipe)
  dough = recipe.dough()

  var wishes = stage_recipes(space) + stage_shares(space) + percentages(space)
  if same_wetness(space, dough) is some(wish) { wishes.push(wish) }
  wishes.push(:equal(:weight(dough), dough_grams))
  wishes + same_kept(recipe)
}

pub fn early_stages(recipe: Recipe) -> List<StageId> {
  recipe.stages.map(stage => stage.id).filter(id => id != recipe.dough())
}

pub fn stage_recipes(space: Space) -> List<Goal> {
  early_stages(space.recipe).flat_map(stage => stage_recipe(space, stage))
}

pub fn stage_shares(space: Space) -> List<Goal> {
  early_stages(space.recipe).filter_map(stage => stage_share(space, stage))
}

// Those of what's weighed into the dough, apart from its main liquid.
pub fn percentages(space: Space) -> List<Goal> {
  dough = space.recipe.dough()
  lightest_first(space.recipe, dough, except: main_liquid(space.recipe, dough))
    .filter_map(each => same_percentage(space, each.id))
}

pub fn same_percentage(space: Space, id: IngredientId) -> Goal? {
  dough = space.recipe.dough()
  same_ratio(space, part_in(:ingredient(id), dough), part_in(:flour, dough))
}

pub fn same_kept(recipe: Recipe) -> List<Goal> {
  early_stages(recipe).map(stage => same_amount(recipe, :kept(stage)))
}

fn same_amount(recipe: Recipe, slot: Slot) -> Goal {
  :equal(:amount(slot), measures.grams(recipe.nanograms(slot)))
}

// Each thing that goes into a stage against its base, and then its wetness.
fn stage_recipe(space: Space, stage: StageId) -> List<Goal> {
  recipe = space.recipe
  wetness = same_wetness(space, stage)
  whole = Base.for_stage(stage, has_flour: wetness is not none).measure()
  liquid = if wetness is none { none } else { main_liquid(recipe, stage) }

  parts = recipe.feeders(stage).map(feeder => Measure.passed_on(feeder.id))
    + lightest_first(recipe, stage, except: liquid)
      .map(each => Measure.amount(:cell(each.id, stage)))
  var wishes = parts.filter_map(part => same_ratio(space, part, whole))
  if wetness is some(wish) { wishes.push(wish) }
  wishes
}

fn stage_share(space: Space, stage: StageId) -> Goal? {
  dough = space.recipe.dough()
  has_flour = Figure.wetness(stage).reading(space.recipe) is not none
  part: Measure = if has_flour { :part(:flour, stage, dough) } else { :passed_on(stage) }
  same_ratio(space, part, part_in(:flour, dough))
}

// The ingredient that's adjusted to get a stage's wetness right: its wettest, which is usually
// water.
pub fn main_liquid(recipe: Recipe, stage: StageId) -> IngredientId? {
  liquids =
    recipe.ingredients.filter(each => each.water > 0 and recipe.amounts.has(:cell(each.id, stage)))
  liquids.max_by(each => (each.water, recipe.nanograms(:cell(each.id, stage))))?.id
}

// The heaviest comes last, so that it's the main flour that makes room for another.
fn lightest_first(recipe: Recipe, stage: StageId, except: IngredientId?) -> List<Ingredient> {
  recipe.ingredients
    .filter(each => recipe.amounts.has(:cell(each.id, stage)) and some(each.id) != except)
    .sorted_by(each => recipe.total(each.id))
}
