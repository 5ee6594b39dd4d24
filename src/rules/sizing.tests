// Rules 7 and 9 in NOTES.md, when a size is typed: the dough keeps its wetness and its percentages.
import random { Rng }
import ./breads { random_bread }
import ./cases { Case, count_hard }
import ./judges { baked_sum, expect_harmless_answer_stays, raises_nothing, usual_answer }
import ../figures { Figure }
import ../helpers
import ../model { Model, expect_sound }
import ../recipe { Amount, Ingredient, IngredientId, Nanograms, Recipe, Slot }
import ../sheet { Sheet }
import ../wild { flour_id, water_id }

// A random bread, and a size to type on it.
fn random_sizing(edit rng: Rng) -> (Sheet, Figure, Int) {
  var sheet = random_bread(edit rng)
  sizes = figures.all(sheet.recipe).filter(figure => figure is :loaves | :loaf_weight | :weight(_))
  figure = sizes[rng.below(sizes.size)]
  if sheet.locks.has(figure) { sheet = sheet.with_lock_toggled(figure) }
  now = figure.reading(sheet.recipe) else panic("a size has a reading")
  (sheet, figure, now * (50 + rng.below(200)) / 100)
}

// Returns none if that would take more than there is.
fn added_to_dough(take recipe: Recipe, id: IngredientId, grams: F64) -> Recipe? {
  slot = Slot.cell(id, recipe.dough())
  nanograms = try Nanograms.of(recipe.nanograms(slot) + try (grams * 1e9).round().to_int())
  recipe.amounts[slot] = Amount { tenths: figures.to_tenths(nanograms), nanograms }
  recipe
}

// What's weighed into the dough and has no lock on its grams, apart from flours and water.
fn free_extras(sheet: Sheet) -> List<Ingredient> {
  sheet.recipe.ingredients.filter(each => {
    slot = Slot.cell(each.id, sheet.recipe.dough())
    each.flour < 1000
      and each.water < 1000
      and sheet.recipe.amounts.has(slot)
      and not sheet.locks.has(:amount(slot))
      and not sheet.locks.has(:total(each.id))
  })
}

// A baker's way to put an answer right, with no solver. It reweighs just the last bowl, for the
// same weight of dough at the old wetness, with the free extras at their old percentages.
//
// It's kept beside reference.tests because they miss different answers. The reference only tries a
// few fractions for what's kept back. This starts from the early stages of a real answer, so it has
// the right fractions, but it can't reweigh those stages.
fn remixed(start: Sheet, answer: Recipe) -> Recipe? {
  extras = free_extras(start)
  old_flour = baked_sum(start.recipe, each => each.flour)
  old_scaled =
    baked_sum(start.recipe, each => if extras.has(each) { 1000 } else { each.flour + each.water })
  new_scaled =
    baked_sum(answer, each => if extras.has(each) { 1000 } else { each.flour + each.water })
  scale = new_scaled / old_scaled

  var recipe = copy answer
  for extra in extras {
    percent = Figure.percent(extra.id)
    missing = Model.of(start.recipe).grams(percent) * scale - Model.of(answer).grams(percent)
    recipe = try added_to_dough(recipe, extra.id, missing)
  }

  flour = old_flour * scale - baked_sum(recipe, each => each.flour)
  water =
    baked_sum(start.recipe, each => each.water) * scale - baked_sum(recipe, each => each.water)
  added_to_dough(try added_to_dough(recipe, flour_id, flour), water_id, water)
}

// A lock is held unrounded, so this compares more than the digits that are shown.
fn has_same(recipe: Recipe, other: Recipe, fixed: [Figure]) -> Bool {
  fixed.all(figure => {
    (grams, other_grams) = (Model.of(recipe).value(figure), Model.of(other).value(figure))
    (grams - other_grams).abs() <= 1e-6 * grams
  })
}

// It's hard if the usual answer lost the wetness, though flour and water could keep it.
fn check_sizing(seed: Int) -> Case {
  var rng = random.new(u64(seed))
  (start, figure, reading) = random_sizing(edit rng)
  is_zero_loaf = figure is :loaves | :loaf_weight and reading == 0
  if is_zero_loaf or figure.reading(start.recipe) == some(reading) { return :easy }

  usual = usual_answer(start, figure, reading) else return :easy
  answer = start.overtyped(figure, reading).recipe
  expect figure.reading(answer) == some(reading)
  expect start.locks.all(lock => lock.reading(answer) == lock.reading(start.recipe))
  expect_sound(answer)

  wetness = Figure.wetness(answer.dough())
  expect_harmless_answer_stays(start, figure, usual, answer)
  if wetness.reading(usual) == wetness.reading(start.recipe) {
    if raises_nothing(start, figure, usual) {
      expect wetness.reading(answer) == wetness.reading(usual)
    }

    return :easy
  }

  flourless = free_extras(start).filter(each => each.flour == 0)
  unmoved = [wetness] + flourless.map(each => Figure.percent(each.id))
  is_possible = [answer, usual].filter_map(each => remixed(start, each)).any(by_hand => {
    has_same(by_hand, answer, start.locks + [figure])
      and helpers.shown(by_hand, unmoved) == helpers.shown(start.recipe, unmoved)
  })

  if not is_possible { return :easy }
  expect helpers.shown(answer, unmoved) == helpers.shown(start.recipe, unmoved)
  :hard
}

test "sizing keeps the wetness and the free percentages, whenever flour and water can" {
  set_time_limit(120s)
  expect count_hard(3000, check_sizing) > 300
}
