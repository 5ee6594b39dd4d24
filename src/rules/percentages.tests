// Rule 9 in NOTES.md: the milk isn't cut to reach a figure that flour and water could have given.
import random { Rng }
import ./breads { Bread, random_wetting }
import ./cases { Case, count_hard, hard_if }
import ./judges { can_keep, flourless_percentages, other_wetnesses, usual_answer }
import ../drafts
import ../figures { Figure }
import ../helpers
import ../recipe { max_tenths }
import ../sample
import ../sheet { Sheet }

// A random wetting. Half the time it's a small change, which one ingredient could make up alone.
fn random_nudge(edit rng: Rng, bread: Bread) -> (Sheet, Figure, Int) {
  (sheet, figure, reading) = random_wetting(edit rng, bread)
  now = figure.reading(sheet.recipe) else panic("what's typed over has a reading")
  nudged = min(now + (reading - now) / 30, max_tenths)
  (sheet, figure, if rng.below(2) == 0 { reading } else { nudged })
}

// It's hard if the usual answer moved a percentage, though flour and water could keep it.
//
// Of the first 20,000 seeds, the search misses none on the sourdough, 2 on enriched breads (511 and
// 6073) and 4 on wild ones (such as 2039 and 3658).
fn check_percentages(seed: Int, bread: Bread = :wild) -> Case {
  var rng = random.new(u64(seed))
  (start, figure, reading) = random_nudge(edit rng, bread)
  usual = usual_answer(start, figure, reading) else return :easy

  // What's kept back is neither flour nor water, so it doesn't have to help.
  kept_back =
    start.recipe.amounts.keys().filter(slot => slot is :kept(_)).map(slot => Figure.amount(slot))
  unmoved = other_wetnesses(start.recipe, figure) + kept_back.filter(each => each != figure)
  if not can_keep(start, unmoved, figure, reading) { return :easy }

  kept = flourless_percentages(start, figure)
  answer = start.overtyped(figure, reading).recipe
  expect helpers.shown(answer, kept) == helpers.shown(start.recipe, kept)
  hard_if(helpers.shown(usual, kept) != helpers.shown(start.recipe, kept))
}

test "what has no flour keeps its percentage, whenever flour and water can give the typed figure" {
  set_time_limit(120s)
  expect count_hard(2000, seed => check_percentages(seed)) > 100
  expect count_hard(1000, seed => check_percentages(seed, :sourdough)) > 50
}

test "cases in which a stage swelled just to be kept back" {
  var rng = random.new(each(1697, 7093, 12_419, 33_530))
  (start, figure, reading) = random_nudge(edit rng, :wild)
  kept = flourless_percentages(start, figure)
  usual = usual_answer(start, figure, reading) else panic("the locks allow it")
  expect helpers.shown(usual, kept) != helpers.shown(start.recipe, kept)
  expect helpers.shown(start.overtyped(figure, reading).recipe, kept)
    == helpers.shown(start.recipe, kept)
}

test "a locked cell moves just its own percentage, and only once the other cells are down to 0 g" {
  set_time_limit(120s)
  draft = drafts.add_stage(sample.sourdough(), "Soaker", sample.dough)
  var start =
    Sheet.new(draft, [:loaf_weight, :wetness(sample.dough), :amount(:kept(sample.levain))])
  extras = [sample.milk, sample.egg, sample.salt]
  for id in extras {
    soaked = Figure.amount(:cell(id, draft.stages[1].id))
    start = start.with_lock_toggled(:total(id))
      .overtyped(soaked, draft.total(id) * each(0, 90, 100) / 100)
      .with_lock_toggled(:total(id))
      .with_lock_toggled(soaked)
  }

  answer = start.overtyped(:loaves, each(9_00, 11_90, 13_00)).recipe
  for id in extras {
    was = Figure.percent(id).reading(start.recipe) else panic("it has flour")
    now = Figure.percent(id).reading(answer) else panic("it has flour")
    is_held = now > was and answer.tenths(:cell(id, sample.dough)) == 0
    expect now == was or is_held
  }
}
