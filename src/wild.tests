// Random recipes, locks and figures, far wilder than any baker's.
import random { Rng }
import ./figures { Figure }
import ./recipe {
  Amount, Capacity, Ingredient, IngredientId, Recipe, Stage, StageId, max_tenths,
  nanograms_per_tenth,
}
import ./sheet { Sheet }

// The flour and water of a flour, water, a starter, milk, butter and salt.
const contents = [(1000, 0), (0, 1000), (500, 500), (0, 870), (0, 160), (0, 0)]

// Every random recipe begins with these two.
pub const flour_id = IngredientId(0)
pub const water_id = IngredientId(1)

pub fn random_sheet(edit rng: Rng) -> Sheet {
  stage_count = 1 + rng.below(4)
  var recipe = Recipe {
    title: "Test",
    ingredients: List.filled_by(2 + rng.below(6), at => {
      (flour, water) = contents[if at < 2 { at } else { rng.below(contents.size) }]
      Ingredient { id: IngredientId(at), name: "Ingredient {at}", flour, water }
    }),
    stages: List.filled_by(stage_count, at => {
      later = stage_count - at - 1
      into: StageId? = if later == 0 { none } else { StageId(at + 1 + rng.below(later)) }
      Stage { id: StageId(at), name: "Stage {at}", into }
    }),
    amounts: Map(),
    loaf: Amount.of_tenths(500_0).nanograms,
  }

  for stage in copy recipe.stages {
    for ingredient in recipe.ingredients {
      if rng.below(3) == 0 { continue }
      recipe.amounts[:cell(ingredient.id, stage.id)] =
        Amount.of_tenths(rng.below(10.pow(2 + rng.below(4))))
    }

    if stage.into is not none and rng.below(2) == 0 {
      recipe.amounts[:kept(stage.id)] =
        Amount.of_tenths(recipe.weight(stage.id) * rng.below(80) / 100)
    }
  }

  with_random_locks(edit rng, Sheet.new(recipe, []))
}

pub fn with_random_locks(edit rng: Rng, take sheet: Sheet) -> Sheet {
  for _ in 0..rng.below(8) {
    sheet = sheet.with_lock_toggled(random_figure(edit rng, sheet)) catch :no_reading { continue }
  }

  sheet
}

pub fn random_figure(edit rng: Rng, sheet: Sheet) -> Figure {
  all = figures.all(sheet.recipe)
  all[rng.below(all.size)]
}

// From nothing to three times what the figure is now.
pub fn random_reading(edit rng: Rng, sheet: Sheet, figure: Figure) -> Int {
  now = figure.reading(sheet.recipe) else 100_0
  if rng.below(20) == 0 { 0 } else { min(rng.below(3 * now + 10), max_tenths) }
}

// A recipe whose weights have been rounded, and whose loaves weigh from 0.1 g to 1 kg, unrounded.
pub fn random_rounded_recipe(edit rng: Rng) -> Recipe {
  sheet = random_sheet(edit rng)
  weight = Figure.weight(sheet.recipe.dough())
  resized = sheet.overtyped(weight, random_reading(edit rng, sheet, weight)) catch _ { sheet }
  loaf = nanograms_per_tenth + rng.below(10.pow(8 + rng.below(5)))
  Recipe { ..resized.recipe, loaf }
}

// A mixer for 1 to 60 loads, and most often a few. Half are within 0.1 g of an exact fit.
pub fn random_capacity(edit rng: Rng, recipe: Recipe, stage: StageId) -> Capacity {
  part = recipe.weight(stage) / (1 + rng.below(if rng.below(3) == 0 { 60 } else { 5 }))
  room = if rng.below(2) == 0 { rng.below(3) - 1 } else { rng.below(part + 1) }
  (part + room).clamp(1, max_tenths)
}
