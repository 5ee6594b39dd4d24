// Rule 5 in NOTES.md: only the locks that a refusal names are in the way. refusals.tests asks the
// reference about that too.
import random
import ../figures { Figure }
import ../recipe { Amount, Recipe }
import ../sheet { Sheet }
import ../wild { random_figure, random_reading, random_sheet }

// Makes a few changes, and types the first again. The locks allowed it once, so they still do, and
// a refusal would be the solver's fault. Returns whether there was a change to go back to.
fn goes_back(seed: Int) -> Bool {
  var rng = random.new(u64(seed))
  var sheet = random_sheet(edit rng), first: (Figure, Int)? = none
  for _ in 0..4 {
    figure = random_figure(edit rng, sheet)
    reading = random_reading(edit rng, sheet, figure)
    is_new = figure.reading(sheet.recipe) != some(reading)
    sheet = sheet.overtyped(figure, reading) catch _ { continue }
    if first is none and is_new { first = (figure, reading) }
  }

  (figure, reading) = first else return false
  _ = sheet.overtyped(figure, reading) catch refusal {
    // Ten tonnes is only a fair answer if the other changes have taken the batch past one.
    batch = sheet.recipe.ingredients.sum(each => sheet.recipe.total(each.id))
    expect refusal is :too_heavy and batch > 1_000_000_0
    return false
  }

  true
}

test "a figure that the locks once allowed can be typed again" {
  set_time_limit(120s)
  expect List.filled_by(2000, seed => seed).count(goes_back) > 1750
}

test "cases that were refused when the solver had one starting point" {
  expect goes_back(each(7401, 19_912, 32_759, 60_848, 69_983, 70_998, 91_356))
}

test "cases of a few kilograms that were refused as past ten tonnes" {
  expect goes_back(each(59, 305, 410, 5641, 6098, 7144, 8209, 9144, 9494, 10_803, 11_365, 11_966))
}

test "a case that was refused as past ten tonnes, with its stages kept back almost whole" {
  var rng = random.new(3640)
  start = random_sheet(edit rng)
  var recipe = copy start.recipe
  for at, nanograms in [
    962_068_827_731, 3_400_000_000, 75_900_000_000, 5_078_600_000_000, 95_131_172_269,
    1_432_949_227_277, 26_299_083_564_026, 32_905_335_953_627, 388_200_000_000, 137_650_772_723,
    1_567_082_571_975, 0, 530_016_684_143,
  ] {
    recipe.amounts[start.recipe.amounts.keys()[at]] = Amount {
      tenths: figures.to_tenths(nanograms),
      nanograms,
    }
  }

  expect Sheet.new(recipe, start.locks).overtyped(:flour(recipe.dough()), 4223_6) succeeds
}

fn is_conflict(recipe: Recipe, locks: [Figure], figure: Figure, reading: Int) -> Bool {
  _ = Sheet.new(recipe, copy locks).overtyped(figure, reading) catch e {
    return e is sheet.Refusal(:conflict(_))
  }

  false
}

test "the locks that are named rule the change out by themselves, and each is needed" {
  set_time_limit(120s)
  var named_count = 0
  for seed in 0..1000 {
    var rng = random.new(u64(seed))
    start = random_sheet(edit rng)
    figure = random_figure(edit rng, start)
    reading = random_reading(edit rng, start, figure)
    _ = start.overtyped(figure, reading) catch refusal {
      :conflict(conflict) = refusal else continue
      expect is_conflict(start.recipe, conflict.locks, figure, reading)
      for lock in conflict.locks {
        expect not is_conflict(
          start.recipe,
          conflict.locks.filter(other => other != lock),
          figure,
          reading,
        )
      }

      named_count += conflict.locks.size
      continue
    }
  }

  expect named_count > 100
}
