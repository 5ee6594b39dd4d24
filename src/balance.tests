import ./baker { cell }
import ./helpers { shown }
import ./sample { bread_flour, dough, egg, levain, milk, salt, starter, water, whole_wheat }

const kept = Figure.amount(:kept(levain))

// Just the usual answer, with just these locks. A `Baker` would get whichever answer is chosen.
fn usual(
  figure: Figure,
  reading: Int,
  locks: [Figure] = [],
  before: Recipe = sample.sourdough(),
) -> Recipe {
  helpers.typed_change(before, figure, reading, locks).usual_answer(locks)
    else panic("it was refused")
}

test "twice the loaves take twice the dough, but no more is kept back" {
  recipe = usual(:loaves, 24_00)
  expect shown(recipe, [:weight(dough), cell(salt, dough), cell(water, dough)])
    == "21600 g, 240 g, 5460 g"
  expect shown(recipe, [:weight(levain), kept, :wetness(dough)]) == "3200 g, 200 g, 75%"
}

test "a wetter dough gets more water, and keeps its loaves and its other percentages" {
  recipe = usual(:wetness(dough), 80_0)
  expect shown(recipe, [:loaves, :percent(milk), :percent(salt), :wetness(levain)])
    == "12, 16.67%, 2%, 100%"
  expect shown(recipe, [:flour(dough)]) == "5837.8 g"  // 10,800 g at 185% of the flour
}

test "with the flour locked, a wetter dough makes more loaves, or heavier ones if they're locked" {
  watched = [cell(water, dough), :loaves, :loaf_weight]
  expect shown(usual(:wetness(dough), 80_0, [:flour(dough)]), watched) == "3030 g, 12.33, 900 g"
  expect shown(usual(:wetness(dough), 80_0, [:flour(dough), :loaves]), watched)
    == "3030 g, 12, 925 g"
}

test "more milk changes only the milk, unless the wetness is locked" {
  watched = [cell(water, dough), cell(bread_flour, dough), :wetness(dough)]
  expect shown(usual(cell(milk, dough), 2000_0), watched) == "2730 g, 4600 g, 89.5%"
  expect shown(usual(cell(milk, dough), 2000_0, [:wetness(dough)]), watched)
    == "1860 g, 4600 g, 75%"
}

test "salt whose percentage is locked follows the flour" {
  recipe = usual(cell(bread_flour, dough), 5600_0, [:percent(salt)])
  expect shown(recipe, [cell(salt, dough), cell(whole_wheat, dough), cell(water, dough)])
    == "140 g, 650 g, 2730 g"
}

test "typing the grams of an ingredient whose percentage is locked scales the batch" {
  expect shown(usual(:total(egg), 300_0, [:percent(egg)]), [:loaves, :wetness(dough)]) == "18, 75%"
}

test "the main flour makes room for more whole wheat" {
  recipe = usual(:percent(whole_wheat), 30_00)
  expect shown(recipe, [:flour(dough), cell(bread_flour, dough), :weight(levain)])
    == "6000 g, 3582.4 g, 1700 g"
}

test "a stiffer levain leaves its water to the dough" {
  recipe = usual(:wetness(levain), 60_0)
  expect shown(recipe, [:wetness(dough), :flour_share(levain), cell(water, dough)])
    == "75%, 12.5%, 3030 g"
}

test "keeping more back makes a larger levain and the same dough" {
  recipe = usual(kept, 1050_0)
  expect shown(recipe, [cell(starter, levain), :weight(levain), cell(water, dough), :loaves])
    == "300 g, 2550 g, 2730 g, 12"
}

test "once the levain is mixed, what fewer loaves don't need is kept back" {
  mixed = [bread_flour, whole_wheat, water, starter].map(id => cell(id, levain))
  expect shown(usual(:loaves, 8_00, mixed), [kept, :loaf_weight, :wetness(dough)])
    == "700 g, 900 g, 75%"
}

test "when the dough's own water runs out, the milk gives way" {
  recipe = usual(:wetness(dough), 20_0, [:flour(dough)])
  expect shown(recipe, [cell(water, dough), cell(egg, dough), cell(milk, dough)])
    == "0 g, 200 g, 344.8 g"
}

test "scaling down to one loaf and up again gives the same weights" {
  recipe = usual(:loaves, 12_00, before: usual(:loaves, 1_00))
  every_figure = figures.all(recipe)
  expect shown(recipe, every_figure) == shown(sample.sourdough(), every_figure)
}
