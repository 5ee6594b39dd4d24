// Rule 14 in NOTES.md: salt, yeast and the like are never piled in to keep a wetness.
import random { Rng }
import ./breads { Bread, random_start, random_wetting }
import ./cases { Case, count_hard, hard_if }
import ./judges {
  apart_from_percentages, as_weighed, baked_sum, beyond_recipe, can_keep, can_meet_unpiled,
  can_top_up, expect_harmless_answer_stays, in_proportion, risen, usual_answer,
}
import ../figures { Figure }
import ../recipe { Recipe, Slot, max_tenths }
import ../reference
import ../sheet { Sheet }
import ../wild { random_figure }

// What has risen and has no flour. It may have come along with a larger share of an early stage,
// but not if the last bowl has more of it too, or if that was the way to the dough's wetness.
fn piled_in(start: Sheet, typed: Figure, after: Recipe) -> List<Text> {
  dough = after.dough()
  growth = baked_sum(after, each => each.flour) / baked_sum(start.recipe, each => each.flour)
  piled = risen(start, typed, after).filter(each => {
    slot = Slot.cell(each.id, dough)
    added = F64(after.nanograms(slot)) - growth * F64(start.recipe.nanograms(slot))
    has_more = after.total(each.id) > start.recipe.total(each.id)
    is_topped_up = added > 1e8 and not start.locks.has(:amount(slot))
    each.flour == 0 and (is_topped_up or (typed == :wetness(dough) and has_more))
  })

  piled.map(each => each.name)
}

// It's hard if the usual answer piled something in, though it had no need to.
//
// Of the first 20,000 seeds, the search misses none on the sourdough, 2 on enriched breads (6073
// and 13292) and 1 on wild ones (7843).
fn check_piling(seed: Int, bread: Bread = :wild) -> Case {
  var rng = random.new(u64(seed))
  (start, figure, reading) = random_wetting(edit rng, bread)
  if figure.reading(start.recipe) == some(reading) { return :easy }
  usual = usual_answer(start, figure, reading) else return :easy
  answer = start.overtyped(figure, reading).recipe

  expect_harmless_answer_stays(start, figure, usual, answer)
  if not can_keep(start, [], figure, reading) { return :easy }
  expect piled_in(start, figure, answer).is_empty()
  hard_if(not piled_in(start, figure, usual).is_empty())
}

test "nothing is piled in unless the locks leave no other way, and a harmless answer stays" {
  set_time_limit(120s)
  expect count_hard(2000, seed => check_piling(seed)) > 40
  expect count_hard(1000, seed => check_piling(seed, :sourdough)) > 20
}

test "cases in which the search piled something in" {
  expect check_piling(each(11_527, 23_200)) is :hard
}

// A random bread with one or two more locks on an early stage, and a change to that stage's column.
fn random_squeeze(edit rng: Rng, bread: Bread) -> (Sheet, Figure, Int)? {
  var sheet = random_start(edit rng, bread)
  stage = (try rng.choice(sheet.recipe.stages.filter(each => each.into is not none))).id
  column = figures.all(sheet.recipe).filter(figure => match figure {
    :amount(:cell(_, at))
      | :weight(at)
      | :flour(at)
      | :water(at)
      | :wetness(at)
      | :flour_share(at) => at == stage and figure.reading(sheet.recipe) is not none
    else => false
  })

  for _ in 0..1 + rng.below(2) { sheet = sheet.with_lock_toggled(try rng.choice(column)) }
  figure = if rng.below(4) == 0 { random_figure(edit rng, sheet) } else { try rng.choice(column) }
  reading = (try figure.reading(sheet.recipe)) * (70 + rng.below(80)) / 100
  (sheet, figure, min(reading, max_tenths))
}

// Whatever is beyond its recipe in an early stage is there for the locks or for a percentage, and
// the wetnesses could do without it. It's hard if a wetness had to change.
//
// Of the first 20,000 seeds, this fails none on the sourdough, 1 on enriched breads (18341) and 14
// on wild ones (such as 1888 and 2974). Some are its own mistakes. In seed 18341, the salt that it
// objects to is the salt that was typed.
fn check_stage_recipes(seed: Int, bread: Bread) -> Case {
  var rng = random.new(u64(seed))
  (start, figure, reading) = random_squeeze(edit rng, bread) else return :easy
  before = start.recipe
  answer = start.overtyped(figure, reading).recipe catch _ { return :easy }
  wetnesses = before.stages.map(stage => Figure.wetness(stage.id))
  kept = wetnesses.filter(each => each.reading(answer) == each.reading(before))

  // Typed grams only move what a lock forces, so they keep no wetness but a locked one.
  is_keeping =
    figure is not :amount(:cell(_, _)) | :total(_) or kept.any(each => start.locks.has(each))
  piled = beyond_recipe(before, answer)
  if is_keeping and not piled.is_empty() {
    (typed, limits) = (reference.typed(figure, reading), as_weighed(before, before.ingredients))
    undiluted = limits + limits.map(limit => in_proportion(before, limit))
    if reference.can_meet(before, reference.as_in(before, start.locks) + [typed], undiluted) {
      expect piled.all(each => not can_top_up(start, figure, each))
      targets = apart_from_percentages(start, kept, typed)
      expect [answer, before].any(
        near => can_meet_unpiled(before, targets, before.ingredients, near)
      )
    }
  }

  hard_if(kept != wetnesses)
}

test "nothing but flour and water goes into an early stage, beyond its recipe, to keep a wetness" {
  set_time_limit(120s)
  bread = each(Bread.wild, Bread.enriched)
  expect count_hard(1500, seed => check_stage_recipes(seed, bread)) > 200
}
