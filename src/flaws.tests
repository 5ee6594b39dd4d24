import ./recipe { Amount, IngredientId, StageId }
import ./sample { dough, levain, milk, salt }

fn flaw_after(damage: fn(edit Recipe)) -> Flaw? {
  var recipe = sample.sourdough()
  damage(edit recipe)
  find(recipe, [])
}

test "each flaw of a recipe is found" {
  gram = Amount.of_tenths(10)
  expect flaw_after(_ => {}) is none
  expect flaw_after(it => it.ingredients[0].id = salt) == :repeated_id
  expect flaw_after(it => it.stages[0].into = each(levain, StageId(9))) == :bad_route
  expect flaw_after(it => it.stages[0].into = none) == :bad_route
  expect flaw_after(it => it.stages[1].into = levain) == :bad_route
  expect flaw_after(it => it.amounts[:kept(dough)] = gram) == :stray_amount
  expect flaw_after(it => it.amounts[:cell(IngredientId(9), dough)] = gram) == :stray_amount
  expect flaw_after(it => it.amounts[:cell(salt, dough)] = Amount.of_tenths(max_tenths))
    == :too_heavy
  expect flaw_after(it => it.amounts[:cell(salt, dough)].tenths = 130_0) == :bad_rounding
  expect flaw_after(it => it.amounts[:kept(levain)] = Amount.of_tenths(1700_1)) == :overdrawn
  expect flaw_after(it => it.amounts[:kept(levain)] = Amount.of_tenths(1700_0)) is none
  expect flaw_after(it => it.loaf = 0) == :tiny_loaf
}

test "a lock has to be on a figure that's shown, and only once" {
  recipe = sample.sourdough()
  expect find(recipe, [:amount(:cell(milk, levain))]) == :stray_lock
  expect find(recipe, [:wetness(StageId(9))]) == :stray_lock
  expect find(recipe, [:loaves, :loaves]) == :stray_lock
}
