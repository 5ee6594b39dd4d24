// Rule 7 in NOTES.md: no wetness changes that flour and the wettest ingredient could have kept.
import random
import ./breads { Bread, random_typing }
import ./cases { Case, count_hard, hard_if }
import ./judges { can_keep, other_wetnesses, usual_answer }
import ../figures { Figure }
import ../helpers
import ../model { expect_sound }

// It's hard if the usual answer lost a wetness, though flour and water could keep it.
//
// Of the first 20,000 seeds, the search misses none on the sourdough, 11 on enriched breads (such
// as 2674 and 4425) and 13 on wild ones (3999 and 6060). It can miss a way when some of a stage is
// kept back, or pass over one that shrinks an early stage and leaves all of its salt in it. And a
// wetness of over 100,000% that ends on an exact half can tip over in its last digit.
fn check_wetnesses(seed: Int, bread: Bread = :wild) -> Case {
  var rng = random.new(u64(seed))
  (start, figure, reading) = random_typing(edit rng, bread)
  usual = usual_answer(start, figure, reading) else return :easy
  answer = start.overtyped(figure, reading).recipe
  expect figure.reading(answer) == some(reading)
  expect start.locks.all(lock => lock.reading(answer) == lock.reading(start.recipe))
  expect_sound(answer)

  // No wetness is lost that could have been kept beside the others.
  wetnesses = other_wetnesses(start.recipe, figure)
  kept = wetnesses.filter(each => each.reading(answer) == each.reading(start.recipe))
  lost = wetnesses.filter(each => not kept.has(each))
  dough = Figure.wetness(answer.dough())
  for each in lost.filter(each => each != dough) {
    expect not can_keep(start, kept + [each], figure, reading)
  }

  // The dough's comes first, though not by changing the mixture that's kept back.
  if lost.has(dough) {
    has_kept = start.recipe.amounts.any((slot, _) => slot is :kept(_))
    expect not can_keep(start, if has_kept { wetnesses } else { [dough] }, figure, reading)
  }

  hard_if(helpers.shown(usual, kept) != helpers.shown(start.recipe, kept))
}

test "whatever figure is typed, every other wetness is kept whenever flour and water can keep it" {
  set_time_limit(120s)
  expect count_hard(2000, seed => check_wetnesses(seed)) > 200
  expect count_hard(1000, seed => check_wetnesses(seed, :sourdough)) > 100
}

test "cases in which the search lost a wetness that could be kept" {
  _ = check_wetnesses(each(12_082, 17_997, 19_212, 23_816, 26_317, 28_351, 28_526, 28_545, 32_834))
}
