import random
import ./baker { cell, typing }
import ./helpers
import ./model
import ./recipe { StageId }
import ./sample { dough, levain, water }
import ./wild

fn loads_in(recipe: Recipe, stage: StageId, holds: Capacity) -> List<(Int, Int)>? {
  found = try of(recipe, Stage { ..recipe.stage(stage), mixer: holds })
  found.map(load => (load.tenths, load.loaves))
}

test "a stage with no mixer, or an exact fit, is one load" {
  recipe = sample.sourdough()
  expect of(recipe, recipe.stage(dough)) == [Load { tenths: 10_800_0, loaves: 12 }]
  expect loads_in(recipe, dough, 10_800_0) == [(10_800_0, 12)]
  expect loads_in(recipe, dough, 10_799_9) == [(5400_0, 6), (5400_0, 6)]
}

test "an early stage's loads are equal, heavier first, and include what's kept back" {
  recipe = sample.sourdough()
  expect loads_in(recipe, levain, 1600_0) == [(850_0, 0), (850_0, 0)]
  expect loads_in(recipe, levain, 600_0) == [(566_7, 0), (566_7, 0), (566_6, 0)]
  expect loads_in(recipe, levain, 34_0)?.size == 50 and loads_in(recipe, levain, 33_9) is none
}

test "the dough's loads hold whole loaves, larger first" {
  recipe = typing([], :loaves, "37").recipe()
  expect loads_in(recipe, dough, 20_000_0) == [(17_100_0, 19), (16_200_0, 18)]
  expect loads_in(recipe, dough, 17_000_0) == [(11_700_0, 13), (10_800_0, 12), (10_800_0, 12)]
}

test "the last load has what's left over, and may have no loaves" {
  recipe = typing([], cell(water, dough), "3000").recipe()
  expect loads_in(recipe, dough, 10_800_0) == [(5400_0, 6), (5670_0, 6)]
  expect loads_in(recipe, dough, 5500_0) == [(3600_0, 4), (3600_0, 4), (3870_0, 4)]
  expect loads_in(recipe, dough, 900_0) == List.filled(12, (900_0, 1)) + [(270_0, 0)]
}

test "a load is weighed from the unrounded loaf" {
  recipe = helpers.sample_with([:weight(dough)]).overtyped(:loaves, 7_00).recipe
  expect loads_in(recipe, dough, 7000_0) == [(6171_4, 4), (4628_6, 3)]
}

test "no load is negative, though the others were all rounded up" {
  // Nine loads of one 0.15 g loaf would take 1.8 g of the 1.5 g that there is.
  recipe = Recipe { ..typing([], :weight(dough), "1.5").recipe(), loaf: 150_000_000 }
  expect loads_in(recipe, dough, 3)?.size == 5 and loads_in(recipe, dough, 2) is none
}

test "the loads of any stage are the model's" (seed: u64) {
  var rng = random.new(seed)
  recipe = wild.random_rounded_recipe(edit rng)
  for each in recipe.stages {
    stage = Stage { ..each, mixer: wild.random_capacity(edit rng, recipe, each.id) }
    found = of(recipe, stage).map(loads => loads.map(load => (load.tenths, load.loaves)))
    expect found == model.loads(recipe, stage)
  }
}

test "a mixer is filled by the loaves' weight as a load's is rounded" {
  // Each loaf is 981.818 g, so six are 5890.909 g and seven are 6872.727 g. Fourteen are 13745.5 g,
  // which is 0.1 g more than two such loads.
  sheet = helpers.sample_with([:weight(dough)]).overtyped(:loaves, 11_00)
  (holds, loaves) =
    each((981_8, 11), (5890_9, 12), (6872_6, 12), (6872_7, 13), (6872_8, 14), (10_800_0, 11))
  expect sheet.with_mixer(dough, holds).loaves_to_fill() == loaves
}
