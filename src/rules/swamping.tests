// Step 6 of "What moves" in NOTES.md: a stage isn't spoiled to change what's kept back.
import random
import ./cases { Case, count_hard }
import ./judges { other_wetnesses }
import ../figures { Figure }
import ../model { Model }
import ../recipe { Recipe }
import ../reference
import ../sample
import ../wild { random_figure, with_random_locks }

// The levain's weight for each gram of its flour.
fn dilution(recipe: Recipe) -> F64 {
  model = Model.of(recipe)
  model.grams(:weight(sample.levain)) / model.grams(:flour(sample.levain))
}

// Changes any figure of the sourdough by up to 30%, and sometimes has salt or egg in its levain.
// It's hard if the change was made.
//
// A batch can still swell. Of 195,000 small changes to the sourdough under random locks, 11 made it
// over 30 times as heavy, and the locks didn't force them all.
fn check_swamping(seed: Int) -> Case {
  var rng = random.new(u64(seed))
  extra = Figure.amount(:cell([sample.salt, sample.egg][rng.below(2)], sample.levain))
  sourdough = sample.starting_sheet()
  start = with_random_locks(
    edit rng,
    if rng.below(2) == 0 { sourdough.overtyped(extra, 30_0) } else { sourdough },
  )

  // The salt's percentage is locked, so its grams size the whole batch.
  figure = if rng.below(3) == 0 { :total(sample.salt) } else { random_figure(edit rng, start) }
  now = figure.reading(start.recipe) else return :easy
  reading = now * (70 + rng.below(60)) / 100
  answer = start.overtyped(figure, reading).recipe catch _ { return :easy }

  has_swollen = answer.weight(sample.levain) > 10 * start.recipe.weight(sample.levain)
  if has_swollen and dilution(answer) > 3 * dilution(start.recipe) {
    held = reference.as_in(start.recipe, start.locks + other_wetnesses(start.recipe, figure))
    expect not reference.can_meet(start.recipe, held + [reference.typed(figure, reading)])
  }

  :hard
}

test "a small change never swamps the levain, if it can be made with every wetness as it was" {
  set_time_limit(120s)
  expect count_hard(3000, check_swamping) > 2000
}
