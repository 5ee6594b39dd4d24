import ./recipe { Amount, IngredientId, Stage, StageId }
import ./sample { bread_flour, dough, levain, milk, salt }

fn flaw_after(damage: fn(edit Recipe)) -> Flaw? {
  var recipe = sample.sourdough()
  damage(edit recipe)
  find(recipe, [])
}

test "each flaw of a recipe is found" {
  gram = Amount.of_tenths(10)
  expect flaw_after(_ => {}) is none
  expect flaw_after(it => it.ingredients[0].id = salt) == :repeated_id
  expect flaw_after(it => it.stages[0].into = each(levain, StageId(9))) == :bad_route
  expect flaw_after(it => it.stages[0].into = none) == :bad_route
  expect flaw_after(it => it.stages[1].into = levain) == :bad_route
  expect flaw_after(it => it.amounts[:kept(dough)] = gram) == :stray_amount
  expect flaw_after(it => it.amounts[:cell(IngredientId(9), dough)] = gram) == :stray_amount
  expect flaw_after(it => it.amounts[:cell(salt, dough)] = Amount.of_tenths(max_tenths))
    == :too_heavy
  expect flaw_after(it => it.amounts[:cell(salt, dough)].tenths = 130_0) == :bad_rounding
  expect flaw_after(it => it.amounts[:kept(levain)] = Amount.of_tenths(1700_1)) == :overdrawn
  expect flaw_after(it => it.amounts[:kept(levain)] = Amount.of_tenths(1700_0)) is none
  expect flaw_after(it => it.loaf = 0) == :tiny_loaf
}

test "a lock has to be on a figure that's shown, and only once" {
  recipe = sample.sourdough()
  expect find(recipe, [:amount(:cell(milk, levain))]) == :stray_lock
  expect find(recipe, [:wetness(StageId(9))]) == :stray_lock
  expect find(recipe, [:loaves, :loaves]) == :stray_lock
}

test "a stage that's wildly overdrawn is a flaw, and doesn't overflow the stages after it" {
  expect flaw_after(it => {
    (first, second) = (StageId(8), StageId(9))
    it.stages = [
      Stage { id: StageId(7), name: "Empty", into: dough },
      Stage { id: first, name: "First", into: second },
      Stage { id: second, name: "Second", into: dough },
      Stage { id: dough, name: "Dough", into: none },
    ]
    it.amounts = Map.of_pairs([
      (Slot.cell(bread_flour, first), Amount.of_tenths(1)),
      (Slot.kept(first), Amount.of_tenths(1_000_000)),
      (Slot.cell(salt, second), Amount.of_tenths(1_000_000)),
      (Slot.kept(second), Amount.of_tenths(1_000_000)),
    ])
  }) == :overdrawn
}
