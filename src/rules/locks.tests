// Rule 5 in NOTES.md: only the locks that a refusal names are in the way. refusals.tests asks the
// reference about that too.
import random
import ./cases { Case, count_hard }
import ../figures { Figure }
import ../recipe { Amount, Recipe, Slot }
import ../sheet { Sheet }
import ../wild { random_figure, random_reading, random_sheet }

// Makes a few changes, and types the first again. The locks allowed it once, so they still do, and
// a refusal would be the solver's fault. It's hard if there was a change to go back to.
fn check_going_back(seed: Int) -> Case {
  var rng = random.new(u64(seed))
  var sheet = random_sheet(edit rng), first: (Figure, Int)? = none
  for _ in 0..4 {
    figure = random_figure(edit rng, sheet)
    reading = random_reading(edit rng, sheet, figure)
    is_new = figure.reading(sheet.recipe) != some(reading)
    sheet = sheet.overtyped(figure, reading) catch _ { continue }
    if first is none and is_new { first = (figure, reading) }
  }

  (figure, reading) = first else return :easy
  _ = sheet.overtyped(figure, reading) catch refusal {
    // Ten tonnes is only a fair answer if the other changes have taken the batch past one.
    batch = sheet.recipe.ingredients.sum(each => sheet.recipe.total(each.id))
    expect refusal is :too_heavy and batch > 1_000_000_0
    return :easy
  }

  :hard
}

test "a figure that the locks once allowed can be typed again" {
  set_time_limit(120s)
  expect count_hard(2000, check_going_back) > 1750
}

test "cases that were refused when the solver had one starting point" {
  expect check_going_back(each(7401, 19_912, 32_759, 60_848, 69_983, 70_998, 91_356)) is :hard
}

test "cases of a few kilograms that were refused as past ten tonnes" {
  expect check_going_back(
    each(59, 305, 410, 5641, 6098, 7144, 8209, 9144, 9494, 10_803, 11_365, 11_966)
  ) is :hard
}

// `check_going_back(3640)` once came to these weights before it typed its first figure again. The
// solver now takes that seed another way, so they're written out, to the nanogram, on its recipe.
test "a case that was refused as past ten tonnes, with its stages kept back almost whole" {
  var rng = random.new(3640)
  start = random_sheet(edit rng)
  [flour, water, milk, salt] =
    start.recipe.ingredients.map(each => each.id) else panic("it has four ingredients")
  [first, second, third, dough] =
    start.recipe.stages.map(each => each.id) else panic("it has four stages")

  var recipe = copy start.recipe
  for (slot, nanograms) in [
    (Slot.cell(water, first), 962_068_827_731),
    (:cell(milk, first), 3_400_000_000),
    (:cell(salt, first), 75_900_000_000),
    (:cell(flour, second), 5_078_600_000_000),
    (:cell(water, second), 95_131_172_269),
    (:cell(milk, second), 1_432_949_227_277),
    (:cell(salt, second), 26_299_083_564_026),
    (:kept(second), 32_905_335_953_627),
    (:cell(flour, third), 388_200_000_000),
    (:cell(milk, third), 137_650_772_723),
    (:kept(third), 1_567_082_571_975),
    (:cell(flour, dough), 0),
    (:cell(salt, dough), 530_016_684_143),
  ] {
    recipe.amounts[slot] = Amount { tenths: figures.to_tenths(nanograms), nanograms }
  }

  expect Sheet.new(recipe, start.locks).overtyped(:flour(dough), 4223_6) succeeds
}

fn is_conflict(recipe: Recipe, locks: [Figure], figure: Figure, reading: Int) -> Bool {
  _ = Sheet.new(recipe, copy locks).overtyped(figure, reading) catch e {
    return e is sheet.Refusal(:conflict(_))
  }

  false
}

test "the locks that are named rule the change out by themselves, and each is needed" {
  set_time_limit(120s)
  var named_count = 0
  for seed in 0..1000 {
    var rng = random.new(u64(seed))
    start = random_sheet(edit rng)
    figure = random_figure(edit rng, start)
    reading = random_reading(edit rng, start, figure)
    _ = start.overtyped(figure, reading) catch refusal {
      :conflict(conflict) = refusal else continue
      expect is_conflict(start.recipe, conflict.locks, figure, reading)
      for lock in conflict.locks {
        expect not is_conflict(
          start.recipe,
          conflict.locks.filter(other => other != lock),
          figure,
          reading,
        )
      }

      named_count += conflict.locks.size
      continue
    }
  }

  expect named_count > 100
}
