// Rule 13 in NOTES.md: a typed percentage, share or wetness doesn't leave a scrap of dough.
import random { Rng }
import ./breads { Bread, random_start }
import ./cases { Case, count_hard }
import ./judges { as_weighed, has_shrunk, is_extra, other_wetnesses }
import ../drafts
import ../figures { Figure }
import ../model { Model }
import ../recipe { Amount, Recipe, max_tenths }
import ../reference { Limit }
import ../sheet { Sheet }

// A random bread, and a percentage, share or wetness to type on it. One of its cells may be down to
// 0 g, and one of its early stages may have lost all its flour.
fn random_proportion(edit rng: Rng, bread: Bread) -> (Sheet, Figure, Int)? {
  sheet = random_start(edit rng, bread)
  var recipe = copy sheet.recipe
  stage = try rng.choice(recipe.stages)
  if stage.into is not none and rng.below(3) == 0 {
    recipe = drafts.empty_slot(recipe, :kept(stage.id))
    for each in sheet.recipe.ingredients {
      if each.flour > 0 {
        recipe.amounts[:cell(each.id, stage.id)] = Amount.of_tenths(0)
      }
    }
  }

  var start = Sheet.new(recipe, sheet.locks) catch _ { return none }
  ratios = figures.all(recipe).filter(figure => {
    figure is :percent(_) | :flour_share(_) | :wetness(_) and figure.reading(recipe) is not none
  })

  start = start.with_lock_toggled(try rng.choice(ratios))
  figure = try rng.choice(ratios.filter(each => not start.locks.has(each)))
  now = try figure.reading(recipe)
  reading = if now == 0 {
    rng.below(30_0)
  } else {
    now * (70 + rng.below(if rng.below(2) == 0 { 40 } else { 400 })) / 100
  }

  (start, figure, min(reading, max_tenths))
}

// Limits each extra in an early stage, and each starter in the dough, to the proportion that it had
// or that it has in an answer, whichever is more. A scrap of dough's are a little inexact.
fn as_strong_as(answer: Recipe, before: Recipe) -> List<Limit> {
  starters = before.ingredients.filter(each => is_extra(each) and each.flour > 0).map(each => {
    Limit { id: each.id, stage: before.dough(), size: :flour(before.dough()) }
  })

  (as_weighed(before, before.ingredients) + starters).map(limit => {
    strengths = [before, answer].map(recipe => {
      model = Model.of(recipe)
      model.grams_in(limit.id, limit.stage) / max(model.grams(limit.size), 0.1)
    })

    Limit { ..limit, grams: 0, per_gram: max(strengths[0], strengths[1] + 5e-6) }
  })
}

// An answer with under a third of the dough can't be matched by the whole dough, unless that piles
// more in. It's hard if there was such an answer.
//
// There was no miss in 60,000 tries.
fn check_shrinking(seed: Int, bread: Bread) -> Case {
  var rng = random.new(u64(seed))
  (start, figure, reading) = random_proportion(edit rng, bread) else return :easy
  before = start.recipe
  answer = start.overtyped(figure, reading).recipe catch _ { return :easy }
  if not has_shrunk(before, answer) { return :easy }

  flourless = before.ingredients.filter(each => is_extra(each) and each.flour == 0)
  watched = other_wetnesses(before, figure) + flourless.map(each => Figure.percent(each.id))
  shown = watched.filter(each => each != figure and each.reading(before) is not none)
  asked = reference.as_in(before, start.locks + [:weight(before.dough())])
    + [reference.typed(figure, reading)]
  for like in [before, answer] {
    same = reference.as_in(like, shown.filter(each => not start.locks.has(each)))
    expect not reference.can_meet(before, asked + same, as_strong_as(answer, before))
  }

  :hard
}

test "a typed percentage, share or wetness keeps the batch, if less than a third would do no better" {
  set_time_limit(120s)
  expect Bread.all.sum(bread => count_hard(1500, seed => check_shrinking(seed, bread))) > 10
}
