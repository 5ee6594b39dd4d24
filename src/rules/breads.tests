// Random breads, and changes to type on them, that the tests of several rules share.
import random { Rng }
import ../drafts
import ../figures { Figure }
import ../recipe { Amount, max_tenths }
import ../sample
import ../sheet { Sheet }
import ../wild { flour_id, random_figure, random_sheet, water_id, with_random_locks }

pub type Bread = wild | sourdough | enriched

pub fn random_start(edit rng: Rng, bread: Bread) -> Sheet {
  match bread {
    :wild => random_bread(edit rng)
    :sourdough => random_sourdough(edit rng)
    :enriched => random_enriched(edit rng)
  }
}

// A random sheet whose dough has flour and water of its own.
pub fn random_bread(edit rng: Rng) -> Sheet {
  var sheet = random_sheet(edit rng)
  while not [flour_id, water_id].all(
    id => sheet.recipe.tenths(:cell(id, sheet.recipe.dough())) > 0
  ) {
    sheet = random_sheet(edit rng)
  }

  // Unless the size of the dough is fixed, it can give way and the wetness has no need to.
  for fixed in [Figure.loaves, Figure.loaf_weight] {
    if rng.below(3) > 0 and not sheet.locks.has(fixed) { sheet = sheet.with_lock_toggled(fixed) }
  }

  sheet
}

// The starting sourdough under other locks, which half the time include its loaves.
fn random_sourdough(edit rng: Rng) -> Sheet {
  sheet = with_random_locks(edit rng, sample.starting_sheet())
  if rng.below(2) == 0 { sheet.with_lock_toggled(:loaves) } else { sheet }
}

// The sourdough with some of its salt, milk, egg or yeast in the levain. It may have a soaker too,
// and starter in its dough.
fn random_enriched(edit rng: Rng) -> Sheet {
  var recipe = drafts.add_stage(sample.sourdough(), "Soaker", sample.levain)
  for name in ["Yeast", "Seeds"] { recipe = drafts.add_ingredient(recipe, name) }
  (soaker, yeast, seeds) = (recipe.stages[0].id, recipe.ingredients[7].id, recipe.ingredients[8].id)
  if rng.below(3) == 0 { recipe.stages[0].into = sample.levain }
  for id in [yeast, seeds] {
    if rng.below(2) == 0 { recipe = drafts.empty_slot(recipe, :cell(id, sample.dough)) }
  }

  for (id, stage, most) in [
    (sample.salt, sample.levain, 30_0),
    (sample.milk, sample.levain, 300_0),
    (sample.egg, sample.levain, 100_0),
    (yeast, sample.levain, 5_0),
    (seeds, soaker, 600_0),
    (sample.water, soaker, 600_0),
    (sample.salt, soaker, 20_0),
    (sample.starter, sample.dough, 200_0),
  ] {
    if rng.below(2) == 0 {
      recipe.amounts[:cell(id, stage)] = Amount.of_tenths(rng.below(most))
    }
  }

  sheet = with_random_locks(edit rng, Sheet.new(recipe, sample.starting_sheet().locks))
  if rng.below(2) == 0 { sheet.with_lock_toggled(:loaves) } else { sheet }
}

// A random bread, and any figure to type on it but an ingredient's grams or a water's percentage.
pub fn random_typing(edit rng: Rng, bread: Bread) -> (Sheet, Figure, Int) {
  loop {
    sheet = random_start(edit rng, bread)
    figure = random_figure(edit rng, sheet)
    if sheet.locks.has(figure) or figure is :amount(:cell(_, _)) | :total(_) { continue }
    if figure is :percent(id) and sheet.recipe.ingredient(id).water == 1000 { continue }
    now = figure.reading(sheet.recipe) else continue
    reading = now * (50 + rng.below(150)) / 100
    if 0 < reading <= max_tenths and reading != now { return (sheet, figure, reading) }
  }
}

// A random typing. Two times in three, the dough's wetness is what's typed, or is locked.
pub fn random_wetting(edit rng: Rng, bread: Bread) -> (Sheet, Figure, Int) {
  (sheet, figure, reading) = random_typing(edit rng, bread)
  wetness = Figure.wetness(sheet.recipe.dough())
  if figure == wetness or sheet.locks.has(wetness) { return (sheet, figure, reading) }

  now = wetness.reading(sheet.recipe) else return (sheet, figure, reading)
  match rng.below(3) {
    0 => (sheet, wetness, min(now * (80 + rng.below(40)) / 100, max_tenths))
    1 => (sheet.with_lock_toggled(wetness), figure, reading)
    else => (sheet, figure, reading)
  }
}
