// Tries the rules in NOTES.md on random recipes, locks and changes.
import random { Rng }
import ./drafts
import ./figures { Figure }
import ./helpers
import ./model { Model, expect_cards_add_up, expect_sound }
import ./recipe { Amount, Ingredient, IngredientId, Nanograms, Recipe, Slot, StageId, max_tenths }
import ./reference { Limit, Target }
import ./rules/breads { Bread, random_bread, random_start, random_typing, random_wetting }
import ./rules/judges {
  apart_from_percentages, as_weighed, baked_sum, beyond_recipe, can_keep, can_meet_unpiled,
  can_top_up, expect_harmless_answer_stays, flourless_percentages, has_shrunk, in_proportion,
  is_extra, other_wetnesses, raises_nothing, risen, usual_answer,
}
import ./sample
import ./sheet { Sheet }
import ./wild { flour_id, random_figure, random_reading, random_sheet, water_id, with_random_locks }

test "every figure of every stage agrees with the model" {
  for seed in 0..2000 {
    var rng = random.new(u64(seed))
    expect_sound(random_sheet(edit rng).recipe)
  }
}

test "an accepted change gives what was typed, moves no lock, and agrees with the model" (
  seed: u64,
) {
  var rng = random.new(seed)
  start = random_sheet(edit rng)
  var sheet = copy start
  for _ in 0..6 {
    figure = random_figure(edit rng, sheet)
    reading = random_reading(edit rng, sheet, figure)
    sheet = sheet.overtyped(figure, reading) catch _ { continue }
    expect figure.reading(sheet.recipe) == some(reading)
    expect start.locks.all(lock => lock.reading(sheet.recipe) == lock.reading(start.recipe))
    expect_sound(sheet.recipe)
    expect_cards_add_up(sheet.recipe)
  }
}

// Makes a few changes, and types the first again. The locks allowed it once, so they still do, and
// a refusal would be the solver's fault. Returns whether there was a change to go back to.
fn goes_back(seed: Int) -> Bool {
  var rng = random.new(u64(seed))
  var sheet = random_sheet(edit rng), first: (Figure, Int)? = none
  for _ in 0..4 {
    figure = random_figure(edit rng, sheet)
    reading = random_reading(edit rng, sheet, figure)
    is_new = figure.reading(sheet.recipe) != some(reading)
    sheet = sheet.overtyped(figure, reading) catch _ { continue }
    if first is none and is_new { first = (figure, reading) }
  }

  (figure, reading) = first else return false
  _ = sheet.overtyped(figure, reading) catch refusal {
    // Ten tonnes is only a fair answer if the other changes have taken the batch past one.
    batch = sheet.recipe.ingredients.sum(each => sheet.recipe.total(each.id))
    expect refusal is :too_heavy and batch > 1_000_000_0
    return false
  }

  true
}

test "a figure that the locks once allowed can be typed again" {
  set_time_limit(120s)
  expect List.filled_by(2000, seed => seed).count(goes_back) > 1750
}

test "cases that were refused when the solver had one starting point" {
  expect goes_back(each(7401, 19_912, 32_759, 60_848, 69_983, 70_998, 91_356))
}

test "cases of a few kilograms that were refused as past ten tonnes" {
  expect goes_back(each(59, 305, 410, 5641, 6098, 7144, 8209, 9144, 9494, 10_803, 11_365, 11_966))
}

test "a case that was refused as past ten tonnes, with its stages kept back almost whole" {
  var rng = random.new(3640)
  start = random_sheet(edit rng)
  var recipe = copy start.recipe
  for at, nanograms in [
    962_068_827_731, 3_400_000_000, 75_900_000_000, 5_078_600_000_000, 95_131_172_269,
    1_432_949_227_277, 26_299_083_564_026, 32_905_335_953_627, 388_200_000_000, 137_650_772_723,
    1_567_082_571_975, 0, 530_016_684_143,
  ] {
    recipe.amounts[start.recipe.amounts.keys()[at]] = Amount {
      tenths: figures.to_tenths(nanograms),
      nanograms,
    }
  }

  expect Sheet.new(recipe, start.locks).overtyped(:flour(recipe.dough()), 4223_6) succeeds
}

fn is_conflict(recipe: Recipe, locks: [Figure], figure: Figure, reading: Int) -> Bool {
  _ = Sheet.new(recipe, copy locks).overtyped(figure, reading) catch e {
    return e is sheet.Refusal(:conflict(_))
  }

  false
}

test "the locks that are named rule the change out by themselves, and each is needed" {
  set_time_limit(120s)
  var named_count = 0
  for seed in 0..1000 {
    var rng = random.new(u64(seed))
    start = random_sheet(edit rng)
    figure = random_figure(edit rng, start)
    reading = random_reading(edit rng, start, figure)
    _ = start.overtyped(figure, reading) catch refusal {
      :conflict(conflict) = refusal else continue
      expect is_conflict(start.recipe, conflict.locks, figure, reading)
      for lock in conflict.locks {
        expect not is_conflict(
          start.recipe,
          conflict.locks.filter(other => other != lock),
          figure,
          reading,
        )
      }

      named_count += conflict.locks.size
      continue
    }
  }

  expect named_count > 100
}

// A random bread, and a size to type on it.
fn random_sizing(edit rng: Rng) -> (Sheet, Figure, Int) {
  var sheet = random_bread(edit rng)
  sizes = figures.all(sheet.recipe).filter(figure => figure is :loaves | :loaf_weight | :weight(_))
  figure = sizes[rng.below(sizes.size)]
  if sheet.locks.has(figure) { sheet = sheet.with_lock_toggled(figure) }
  now = figure.reading(sheet.recipe) else panic("a size has a reading")
  (sheet, figure, now * (50 + rng.below(200)) / 100)
}

// Returns none if that would take more than there is.
fn added_to_dough(take recipe: Recipe, id: IngredientId, grams: F64) -> Recipe? {
  slot = Slot.cell(id, recipe.dough())
  nanograms = try Nanograms.of(recipe.nanograms(slot) + try (grams * 1e9).round().to_int())
  recipe.amounts[slot] = Amount { tenths: figures.to_tenths(nanograms), nanograms }
  recipe
}

// What's weighed into the dough and has no lock on its grams, apart from flours and water.
fn free_extras(sheet: Sheet) -> List<Ingredient> {
  sheet.recipe.ingredients.filter(each => {
    slot = Slot.cell(each.id, sheet.recipe.dough())
    each.flour < 1000
      and each.water < 1000
      and sheet.recipe.amounts.has(slot)
      and not sheet.locks.has(:amount(slot))
      and not sheet.locks.has(:total(each.id))
  })
}

// A baker's way to put an answer right, with no solver. It reweighs just the last bowl, for the
// same weight of dough at the old wetness, with the free extras at their old percentages.
fn remixed(start: Sheet, answer: Recipe) -> Recipe? {
  extras = free_extras(start)
  old_flour = baked_sum(start.recipe, each => each.flour)
  old_scaled =
    baked_sum(start.recipe, each => if extras.has(each) { 1000 } else { each.flour + each.water })
  new_scaled =
    baked_sum(answer, each => if extras.has(each) { 1000 } else { each.flour + each.water })
  scale = new_scaled / old_scaled

  var recipe = copy answer
  for extra in extras {
    percent = Figure.percent(extra.id)
    missing = Model.of(start.recipe).grams(percent) * scale - Model.of(answer).grams(percent)
    recipe = try added_to_dough(recipe, extra.id, missing)
  }

  flour = old_flour * scale - baked_sum(recipe, each => each.flour)
  water =
    baked_sum(start.recipe, each => each.water) * scale - baked_sum(recipe, each => each.water)
  added_to_dough(try added_to_dough(recipe, flour_id, flour), water_id, water)
}

// A lock is held unrounded, so this compares more than the digits that are shown.
fn has_same(recipe: Recipe, other: Recipe, fixed: [Figure]) -> Bool {
  fixed.all(figure => {
    (grams, other_grams) = (Model.of(recipe).value(figure), Model.of(other).value(figure))
    (grams - other_grams).abs() <= 1e-6 * grams
  })
}

// Returns whether the usual answer lost the wetness, though flour and water could keep it.
fn sizes_soundly(seed: Int) -> Bool {
  var rng = random.new(u64(seed))
  (start, figure, reading) = random_sizing(edit rng)
  is_zero_loaf = figure is :loaves | :loaf_weight and reading == 0
  if is_zero_loaf or figure.reading(start.recipe) == some(reading) { return false }

  usual = usual_answer(start, figure, reading) else return false
  answer = start.overtyped(figure, reading).recipe
  expect figure.reading(answer) == some(reading)
  expect start.locks.all(lock => lock.reading(answer) == lock.reading(start.recipe))
  expect_sound(answer)

  wetness = Figure.wetness(answer.dough())
  expect_harmless_answer_stays(start, figure, usual, answer)
  if wetness.reading(usual) == wetness.reading(start.recipe) {
    if raises_nothing(start, figure, usual) {
      expect wetness.reading(answer) == wetness.reading(usual)
    }

    return false
  }

  flourless = free_extras(start).filter(each => each.flour == 0)
  unmoved = [wetness] + flourless.map(each => Figure.percent(each.id))
  is_possible = [answer, usual].filter_map(each => remixed(start, each)).any(by_hand => {
    has_same(by_hand, answer, start.locks + [figure])
      and helpers.shown(by_hand, unmoved) == helpers.shown(start.recipe, unmoved)
  })

  if not is_possible { return false }
  expect helpers.shown(answer, unmoved) == helpers.shown(start.recipe, unmoved)
  true
}

test "sizing keeps the wetness and the free percentages, whenever flour and water can" {
  set_time_limit(120s)
  expect List.filled_by(3000, seed => seed).count(sizes_soundly) > 300
}

// Returns whether the usual answer lost a wetness, though flour and water could keep it.
fn keeps_wetnesses(seed: Int, bread: Bread = :wild) -> Bool {
  var rng = random.new(u64(seed))
  (start, figure, reading) = random_typing(edit rng, bread)
  usual = usual_answer(start, figure, reading) else return false
  answer = start.overtyped(figure, reading).recipe
  expect figure.reading(answer) == some(reading)
  expect start.locks.all(lock => lock.reading(answer) == lock.reading(start.recipe))
  expect_sound(answer)

  // No wetness is lost that could have been kept beside the others.
  wetnesses = other_wetnesses(start.recipe, figure)
  kept = wetnesses.filter(each => each.reading(answer) == each.reading(start.recipe))
  lost = wetnesses.filter(each => not kept.has(each))
  dough = Figure.wetness(answer.dough())
  for each in lost.filter(each => each != dough) {
    expect not can_keep(start, kept + [each], figure, reading)
  }

  // The dough's comes first, though not by changing the mixture that's kept back.
  if lost.has(dough) {
    has_kept = start.recipe.amounts.any((slot, _) => slot is :kept(_))
    expect not can_keep(start, if has_kept { wetnesses } else { [dough] }, figure, reading)
  }

  helpers.shown(usual, kept) != helpers.shown(start.recipe, kept)
}

test "whatever figure is typed, every other wetness is kept whenever flour and water can keep it" {
  set_time_limit(120s)
  expect List.filled_by(2000, seed => seed).count(seed => keeps_wetnesses(seed)) > 200
  expect List.filled_by(1000, seed => seed).count(seed => keeps_wetnesses(seed, :sourdough)) > 100
}

test "cases in which the search lost a wetness that could be kept" {
  _ = keeps_wetnesses(each(12_082, 17_997, 19_212, 23_816, 26_317, 28_351, 28_526, 28_545, 32_834))
}

// What has risen and has no flour. It may have come along with a larger share of an early stage,
// but not if the last bowl has more of it too, or if that was the way to the dough's wetness.
fn piled_in(start: Sheet, typed: Figure, after: Recipe) -> List<Text> {
  dough = after.dough()
  growth = baked_sum(after, each => each.flour) / baked_sum(start.recipe, each => each.flour)
  piled = risen(start, typed, after).filter(each => {
    slot = Slot.cell(each.id, dough)
    added = F64(after.nanograms(slot)) - growth * F64(start.recipe.nanograms(slot))
    has_more = after.total(each.id) > start.recipe.total(each.id)
    is_topped_up = added > 1e8 and not start.locks.has(:amount(slot))
    each.flour == 0 and (is_topped_up or (typed == :wetness(dough) and has_more))
  })

  piled.map(each => each.name)
}

// Returns whether the usual answer piled something in, though it had no need to.
fn piles_nothing_in(seed: Int, bread: Bread = :wild) -> Bool {
  var rng = random.new(u64(seed))
  (start, figure, reading) = random_wetting(edit rng, bread)
  if figure.reading(start.recipe) == some(reading) { return false }
  usual = usual_answer(start, figure, reading) else return false
  answer = start.overtyped(figure, reading).recipe

  expect_harmless_answer_stays(start, figure, usual, answer)
  if not can_keep(start, [], figure, reading) { return false }
  expect piled_in(start, figure, answer).is_empty()
  not piled_in(start, figure, usual).is_empty()
}

test "nothing is piled in unless the locks leave no other way, and a harmless answer stays" {
  set_time_limit(120s)
  expect List.filled_by(2000, seed => seed).count(seed => piles_nothing_in(seed)) > 40
  expect List.filled_by(1000, seed => seed).count(seed => piles_nothing_in(seed, :sourdough)) > 20
}

test "cases in which the search piled something in" {
  expect piles_nothing_in(each(11_527, 23_200))
}

// A random bread with one or two more locks on an early stage, and a change to that stage's column.
fn random_squeeze(edit rng: Rng, bread: Bread) -> (Sheet, Figure, Int)? {
  var sheet = random_start(edit rng, bread)
  stage = (try rng.choice(sheet.recipe.stages.filter(each => each.into is not none))).id
  column = figures.all(sheet.recipe).filter(figure => match figure {
    :amount(:cell(_, at))
      | :weight(at)
      | :flour(at)
      | :water(at)
      | :wetness(at)
      | :flour_share(at) => at == stage and figure.reading(sheet.recipe) is not none
    else => false
  })

  for _ in 0..1 + rng.below(2) { sheet = sheet.with_lock_toggled(try rng.choice(column)) }
  figure = if rng.below(4) == 0 { random_figure(edit rng, sheet) } else { try rng.choice(column) }
  reading = (try figure.reading(sheet.recipe)) * (70 + rng.below(80)) / 100
  (sheet, figure, min(reading, max_tenths))
}

// Whatever is beyond its recipe in an early stage is there for the locks or for a percentage, and
// the wetnesses could do without it. Returns whether a wetness had to change.
fn keeps_stage_recipes(seed: Int, bread: Bread) -> Bool {
  var rng = random.new(u64(seed))
  (start, figure, reading) = random_squeeze(edit rng, bread) else return false
  before = start.recipe
  answer = start.overtyped(figure, reading).recipe catch _ { return false }
  wetnesses = before.stages.map(stage => Figure.wetness(stage.id))
  kept = wetnesses.filter(each => each.reading(answer) == each.reading(before))

  // Typed grams only move what a lock forces, so they keep no wetness but a locked one.
  is_keeping =
    figure is not :amount(:cell(_, _)) | :total(_) or kept.any(each => start.locks.has(each))
  piled = beyond_recipe(before, answer)
  if is_keeping and not piled.is_empty() {
    (typed, limits) = (reference.typed(figure, reading), as_weighed(before, before.ingredients))
    undiluted = limits + limits.map(limit => in_proportion(before, limit))
    if reference.can_meet(before, reference.as_in(before, start.locks) + [typed], undiluted) {
      expect piled.all(each => not can_top_up(start, figure, each))
      targets = apart_from_percentages(start, kept, typed)
      expect [answer, before].any(
        near => can_meet_unpiled(before, targets, before.ingredients, near)
      )
    }
  }

  kept != wetnesses
}

test "nothing but flour and water goes into an early stage, beyond its recipe, to keep a wetness" {
  set_time_limit(120s)
  bread = each(Bread.wild, Bread.enriched)
  expect List.filled_by(1500, seed => seed).count(seed => keeps_stage_recipes(seed, bread)) > 200
}

// A random wetting. Half the time it's a small change, which one ingredient could make up alone.
fn random_nudge(edit rng: Rng, bread: Bread) -> (Sheet, Figure, Int) {
  (sheet, figure, reading) = random_wetting(edit rng, bread)
  now = figure.reading(sheet.recipe) else panic("what's typed over has a reading")
  nudged = min(now + (reading - now) / 30, max_tenths)
  (sheet, figure, if rng.below(2) == 0 { reading } else { nudged })
}

// Returns whether the usual answer moved a percentage, though flour and water could keep it.
fn keeps_percentages(seed: Int, bread: Bread = :wild) -> Bool {
  var rng = random.new(u64(seed))
  (start, figure, reading) = random_nudge(edit rng, bread)
  usual = usual_answer(start, figure, reading) else return false

  // What's kept back is neither flour nor water, so it doesn't have to help.
  kept_back =
    start.recipe.amounts.keys().filter(slot => slot is :kept(_)).map(slot => Figure.amount(slot))
  unmoved = other_wetnesses(start.recipe, figure) + kept_back.filter(each => each != figure)
  if not can_keep(start, unmoved, figure, reading) { return false }

  kept = flourless_percentages(start, figure)
  answer = start.overtyped(figure, reading).recipe
  expect helpers.shown(answer, kept) == helpers.shown(start.recipe, kept)
  helpers.shown(usual, kept) != helpers.shown(start.recipe, kept)
}

test "what has no flour keeps its percentage, whenever flour and water can give the typed figure" {
  set_time_limit(120s)
  expect List.filled_by(2000, seed => seed).count(seed => keeps_percentages(seed)) > 100
  expect List.filled_by(1000, seed => seed).count(seed => keeps_percentages(seed, :sourdough)) > 50
}

test "cases in which a stage swelled just to be kept back" {
  var rng = random.new(each(1697, 7093, 12_419, 33_530))
  (start, figure, reading) = random_nudge(edit rng, :wild)
  kept = flourless_percentages(start, figure)
  usual = usual_answer(start, figure, reading) else panic("the locks allow it")
  expect helpers.shown(usual, kept) != helpers.shown(start.recipe, kept)
  expect helpers.shown(start.overtyped(figure, reading).recipe, kept)
    == helpers.shown(start.recipe, kept)
}

test "a locked cell moves just its own percentage, and only once the other cells are down to 0 g" {
  set_time_limit(120s)
  draft = drafts.add_stage(sample.sourdough(), "Soaker", sample.dough)
  var start =
    Sheet.new(draft, [:loaf_weight, :wetness(sample.dough), :amount(:kept(sample.levain))])
  extras = [sample.milk, sample.egg, sample.salt]
  for id in extras {
    soaked = Figure.amount(:cell(id, draft.stages[1].id))
    start = start.with_lock_toggled(:total(id))
      .overtyped(soaked, draft.total(id) * each(0, 90, 100) / 100)
      .with_lock_toggled(:total(id))
      .with_lock_toggled(soaked)
  }

  answer = start.overtyped(:loaves, each(9_00, 11_90, 13_00)).recipe
  for id in extras {
    was = Figure.percent(id).reading(start.recipe) else panic("it has flour")
    now = Figure.percent(id).reading(answer) else panic("it has flour")
    is_held = now > was and answer.tenths(:cell(id, sample.dough)) == 0
    expect now == was or is_held
  }
}

// A random bread, and a percentage, share or wetness to type on it. One of its cells may be down to
// 0 g, and one of its early stages may have lost all its flour.
fn random_proportion(edit rng: Rng, bread: Bread) -> (Sheet, Figure, Int)? {
  sheet = random_start(edit rng, bread)
  var recipe = copy sheet.recipe
  stage = try rng.choice(recipe.stages)
  if stage.into is not none and rng.below(3) == 0 {
    recipe = drafts.empty_slot(recipe, :kept(stage.id))
    for each in sheet.recipe.ingredients {
      if each.flour > 0 {
        recipe.amounts[:cell(each.id, stage.id)] = Amount.of_tenths(0)
      }
    }
  }

  var start = Sheet.new(recipe, sheet.locks) catch _ { return none }
  ratios = figures.all(recipe).filter(figure => {
    figure is :percent(_) | :flour_share(_) | :wetness(_) and figure.reading(recipe) is not none
  })

  start = start.with_lock_toggled(try rng.choice(ratios))
  figure = try rng.choice(ratios.filter(each => not start.locks.has(each)))
  now = try figure.reading(recipe)
  reading = if now == 0 {
    rng.below(30_0)
  } else {
    now * (70 + rng.below(if rng.below(2) == 0 { 40 } else { 400 })) / 100
  }

  (start, figure, min(reading, max_tenths))
}

// Limits each extra in an early stage, and each starter in the dough, to the proportion that it had
// or that it has in an answer, whichever is more. A scrap of dough's are a little inexact.
fn as_strong_as(answer: Recipe, before: Recipe) -> List<Limit> {
  starters = before.ingredients.filter(each => is_extra(each) and each.flour > 0).map(each => {
    Limit { id: each.id, stage: before.dough(), size: :flour(before.dough()) }
  })

  (as_weighed(before, before.ingredients) + starters).map(limit => {
    strengths = [before, answer].map(recipe => {
      model = Model.of(recipe)
      model.grams_in(limit.id, limit.stage) / max(model.grams(limit.size), 0.1)
    })

    Limit { ..limit, grams: 0, per_gram: max(strengths[0], strengths[1] + 5e-6) }
  })
}

// An answer with under a third of the dough can't be matched by the whole batch, unless that piles
// more in. Returns whether there was such an answer.
fn keeps_batch(seed: Int, bread: Bread) -> Bool {
  var rng = random.new(u64(seed))
  (start, figure, reading) = random_proportion(edit rng, bread) else return false
  before = start.recipe
  answer = start.overtyped(figure, reading).recipe catch _ { return false }
  if not has_shrunk(before, answer) { return false }

  flourless = before.ingredients.filter(each => is_extra(each) and each.flour == 0)
  watched = other_wetnesses(before, figure) + flourless.map(each => Figure.percent(each.id))
  shown = watched.filter(each => each != figure and each.reading(before) is not none)
  asked = reference.as_in(before, start.locks + [:weight(before.dough())])
    + [reference.typed(figure, reading)]
  for like in [before, answer] {
    same = reference.as_in(like, shown.filter(each => not start.locks.has(each)))
    expect not reference.can_meet(before, asked + same, as_strong_as(answer, before))
  }

  true
}

test "a typed percentage, share or wetness keeps the batch, if less than a third would do no better" {
  set_time_limit(120s)
  expect Bread.all.sum(
    bread => List.filled_by(1500, seed => seed).count(seed => keeps_batch(seed, bread))
  ) > 10
}

// The levain's weight for each gram of its flour.
fn dilution(recipe: Recipe) -> F64 {
  model = Model.of(recipe)
  model.grams(:weight(sample.levain)) / model.grams(:flour(sample.levain))
}

// Changes any figure of the sourdough by up to 30%, and sometimes has salt or egg in its levain.
// Returns whether the change was made.
fn swamps_nothing(seed: Int) -> Bool {
  var rng = random.new(u64(seed))
  extra = Figure.amount(:cell([sample.salt, sample.egg][rng.below(2)], sample.levain))
  sourdough = sample.starting_sheet()
  start = with_random_locks(
    edit rng,
    if rng.below(2) == 0 { sourdough.overtyped(extra, 30_0) } else { sourdough },
  )

  // The salt's percentage is locked, so its grams size the whole batch.
  figure = if rng.below(3) == 0 { :total(sample.salt) } else { random_figure(edit rng, start) }
  now = figure.reading(start.recipe) else return false
  reading = now * (70 + rng.below(60)) / 100
  answer = start.overtyped(figure, reading).recipe catch _ { return false }

  has_swollen = answer.weight(sample.levain) > 10 * start.recipe.weight(sample.levain)
  if has_swollen and dilution(answer) > 3 * dilution(start.recipe) {
    held = reference.as_in(start.recipe, start.locks + other_wetnesses(start.recipe, figure))
    expect not reference.can_meet(start.recipe, held + [reference.typed(figure, reading)])
  }

  true
}

test "a small change never swamps the levain, if it can be made with every wetness as it was" {
  set_time_limit(120s)
  expect List.filled_by(3000, seed => seed).count(swamps_nothing) > 2000
}
