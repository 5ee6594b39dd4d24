// Keeps a typed percentage, share or wetness from leaving a scrap of dough, or a soup.
//
// Those figures hold at any size. So a wish that can't be had in the whole dough, such as that a
// starter keeps its grams, can come true once there's next to no flour in the dough.
part of balance

// Another answer, with the dough at its old weight, for when the `best` so far has under a third of
// that or is a soup. Returns none unless it mends that and does no worse in any other way.
pub fn Change.answer_with_old_dough_weight(self, locks: [Figure], best: Recipe) -> Recipe? {
  typed = (try @typed).figure
  if typed is not :percent(_) | :flour_share(_) | :wetness(_) { return none }

  (space, point) = (Space.new(@draft), Space.new(best).start())
  var needed = @demands(locks) + [Goal.equal(:weight(@draft.dough()), @dough_grams())]
  if not harms.has_shrunk(@before, best) {
    if not @is_soup(locks, typed, best) { return none }
    needed.push(try wishes.same_wetness(space, @draft.dough()))
  }

  kept = bread_ratios(space, typed)
  needed += kept.flat_map(wish => no_further_off(wish, space, point)) + @no_more_piled(locks, best)
  wished = (if harms.spares_wetness(typed, @before) { kept } else { [] }) + @wished(locks)
  @recipe_at(try solver.solve_firmly(space, needed, wished), locks)
}

// Whether an answer's dough is wetter, where the change calls for a higher percentage of starter.
// That can come of cutting the flour until the starter is enough, and making it up with water.
fn Change.is_soup(self, locks: [Figure], typed: Figure, answer: Recipe) -> Bool {
  wetness = Figure.wetness(@draft.dough())
  is_wetter = (wetness.reading(answer) else 0) > (wetness.reading(@before) else 0)
  if not is_wetter or typed == wetness or not harms.spares_wetness(typed, @before) { return false }

  space = Space.new(@draft)
  no_more = starter_percentages(@draft).map(ratio => at_most_as_at(ratio, space, space.start()))
  solver.solve(space, @demands(locks) + no_more, []) is none
}

// How far out a ratio can be in an answer with next to no flour. It's too little to be shown.
const noise = 1e-5

// What makes it the same bread: the percentages of milk, salt and the like, and each wetness that's
// shown, with the dough's first. The figure that's typed is left out.
fn bread_ratios(space: Space, typed: Figure) -> List<Goal> {
  percentages = extra_ingredients(space.recipe)
    .filter(each => each.flour == 0 and typed != :percent(each.id))
    .filter_map(each => wishes.same_percentage(space, each.id))
  wetnesses = ([space.recipe.dough()] + wishes.early_stages(space.recipe))
    .filter(stage => typed != :wetness(stage))
    .filter_map(stage => wishes.same_wetness(space, stage))
  percentages + wetnesses
}

// Goals that a ratio is between what's wished and what it is at `point`, if it has a value there.
fn no_further_off(wish: Goal, space: Space, point: [F64]) -> List<Goal> {
  if solver.meets_all(space, point, [wish]) { return [wish] }

  :ratio(part, whole, wished) = wish else panic("it's a ratio")
  reached = ratio_at(part, whole, space, point) else return []
  [
    :at_least(whole, least_grams),
    :ratio_at_least(part, whole, min(wished, reached - noise)),
    :ratio_at_most(part, whole, max(wished, reached + noise)),
  ]
}

// Goals that no starter's percentage has risen further than in an answer, and that no early stage
// is further beyond its recipe, unless that may be for a percentage.
fn Change.no_more_piled(self, locks: [Figure], answer: Recipe) -> List<Goal> {
  (space, point) = (Space.new(@draft), Space.new(answer).start())
  in_stages = extras(@draft)
    .filter(each => not @may_be_for_percentage(each, locks, answer))
    .map(each => (each.measure(), each.base(space)))
  (starter_percentages(@draft) + in_stages).map(ratio => at_most_as_at(ratio, space, point))
}

fn starter_percentages(recipe: Recipe) -> List<(Measure, Measure)> {
  extra_ingredients(recipe)
    .filter(each => each.flour > 0)
    .map(each => (part_in(:ingredient(each.id), recipe.dough()), part_in(:flour, recipe.dough())))
}

// A goal that one measure is no more against another than it is now, or than it is at `point`.
fn at_most_as_at(ratio: (Measure, Measure), space: Space, point: [F64]) -> Goal {
  (part, whole) = ratio
  (was, now) = (ratio_at(part, whole, space, space.start()), ratio_at(part, whole, space, point))
  :ratio_at_most(part, whole, max(was else 0.0, (now else 0.0) + noise))
}

fn ratio_at(part: Measure, whole: Measure, space: Space, point: [F64]) -> F64? {
  grams = space.value(whole, point)
  if grams < 1e-6 { none } else { space.value(part, point) / grams }
}
