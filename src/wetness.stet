// Makes a change without moving any stage's wetness, where the usual wishes would move one.
//
// First it finds which wetnesses flour and the wettest ingredient can keep, with everything else
// tied down. Only then do starters follow their stages, or a stage would grow just for what its
// starter brings.
part trials

import ./excess
import ./figures { Figure }
import ./measures { Measure, Space, max_swelling, part_in }
import ./recipe { Ingredient, IngredientId, Part, Slot, StageId, max_tenths }
import ./roles
import ./solver { Goal, least_grams }
import ./wishes

// All that an answer is made from, sorted by what each is for.
type Goals {
  space: Space,
  demands: List<Goal>,
  // This is empty if it's locked or typed, or if the dough has no flour.
  dough_wetness: List<Goal>,
  early_wetnesses: List<Goal>,
  // The percentages of the flourless ingredients, and of the starters.
  flourless: List<Goal>,
  starters: List<Goal>,
  // That a starter is as much of an early stage's flour as it was, and that what's weighed straight
  // into the dough makes up its percentage.
  feeding: List<Goal>,
  topping_up: List<Goal>,
  recipes: List<Goal>,
  // The stages' shares, and then the dough's percentages.
  proportions: List<Goal>,
  // The dough's weight, and what's kept back.
  sizes: List<Goal>,
}

// `demands` hold the `fixed` figures, which are locked or typed. `usual` is the answer that the
// usual wishes gave.
pub fn solve(
  space: Space,
  demands: [Goal],
  fixed: [Figure],
  dough_grams: F64,
  usual: [F64],
) -> List<F64> {
  goals = Goals.new(space, demands, fixed, dough_grams)
  point = goals.keeping(goals.wetnesses()) else goals.keeping_most(usual)
  goals.fed(point) else point
}

// The same, but only if flour and the wettest ingredient can keep every wetness with no help from
// anything else.
pub fn solve_strictly(
  space: Space,
  demands: [Goal],
  fixed: [Figure],
  dough_grams: F64,
) -> List<F64>? {
  goals = Goals.new(space, demands, fixed, dough_grams)
  point = goals.keeping_all(fixed)
  if point is some(found) and not goals.keeps_too_much_back(found) { return point }

  // A stage can swell just to be kept back, so this holds what's kept back where it is.
  same_kept =
    goals.amounts_at(space.start(), slot => slot is :kept(_) and not fixed.has(:amount(slot)))
  if same_kept.is_empty() { return point }
  Goals { ..goals, demands: demands + same_kept }.keeping_all(fixed)
}

fn Goals.new(space: Space, demands: [Goal], fixed: [Figure], dough_grams: F64) -> Goals {
  recipe = space.recipe
  dough = recipe.dough()
  lightest_first = recipe.ingredients.sorted_by(each => recipe.total(each.id))
  flourless = lightest_first.filter(each => roles.role(each, recipe, fixed) is :flourless)
  starters = lightest_first.filter(each => roles.role(each, recipe, fixed) is :starter)
  Goals {
    space,
    demands: copy demands,
    dough_wetness: same_wetnesses(space, [dough], fixed),
    early_wetnesses: same_wetnesses(space, wishes.early_stages(recipe), fixed)
      + still_flourless(space, demands, fixed),
    flourless: flourless.filter_map(each => wishes.same_percentage(space, each.id)),
    starters: starters.filter_map(each => wishes.same_percentage(space, each.id)),
    feeding: starters.flat_map(each => same_feeding(space, each, fixed)),
    topping_up: starters
      .filter(each => roles.free_stages(each, recipe, fixed).has(dough))
      .filter_map(each => wishes.same_percentage(space, each.id)),
    recipes: wishes.stage_recipes(space),
    proportions: wishes.stage_shares(space) + wishes.percentages(space),
    sizes: [Goal.equal(:weight(dough), dough_grams)] + wishes.same_kept(recipe),
  }
}

fn same_wetnesses(space: Space, stages: [StageId], fixed: [Figure]) -> List<Goal> {
  stages
    .filter(stage => not fixed.has(:wetness(stage)))
    .filter_map(stage => wishes.same_wetness(space, stage))
}

// A stage with under 0.1 g of flour shows no wetness, and shouldn't come to show one needlessly.
// But it has none to keep if the typed figure calls for flour there.
fn still_flourless(space: Space, demands: [Goal], fixed: [Figure]) -> List<Goal> {
  wishes.early_stages(space.recipe)
    .filter(stage => {
      flour = part_in(:flour, stage)
      no_more = Goal.at_most(flour, space.value(flour, space.start()))
      not fixed.has(:wetness(stage))
        and Figure.wetness(stage).reading(space.recipe) is none
        and solver.solve(space, demands + [no_more], []) is not none
    })
    .map(stage => :at_most(part_in(:flour, stage), 0.99 * least_grams))
}

fn same_feeding(space: Space, starter: Ingredient, fixed: [Figure]) -> List<Goal> {
  stages = roles.free_stages(starter, space.recipe, fixed)
  stages.filter(stage => stage != space.recipe.dough()).map(stage => {
    cell = Measure.amount(:cell(starter.id, stage))
    wishes.same_ratio(space, cell, part_in(:flour, stage))
      else :equal(cell, space.value(cell, space.start()))
  })
}

fn Goals.wetnesses(self) -> List<Goal> { @dough_wetness + @early_wetnesses }

// Keeps these wetnesses and every flourless percentage, with the starters at the grams that they
// have now, or else in all their proportions.
fn Goals.keeping(self, wetnesses: [Goal]) -> List<F64>? {
  in_proportion = @feeding + @starters
  same_grams = in_proportion.map(wish => @held(wish, @space.start()))
  found = @meeting(@flourless + same_grams + wetnesses)
  if found is not none or in_proportion.is_empty() { return found }
  @meeting(@flourless + in_proportion + wetnesses)
}

fn Goals.keeping_all(self, fixed: [Figure]) -> List<F64>? {
  point = try (@keeping(@wetnesses()) else @keeping_around_locked_cells(fixed))
  @fed(point) else point
}

// With less flour, an ingredient's locked cells can come to more than its percentage. So this lets
// one such ingredient after another down to just those cells, in the order that they'd get there.
fn Goals.keeping_around_locked_cells(self, fixed: [Figure]) -> List<F64>? {
  recipe = @space.recipe
  partly_locked = @flourless
    .map(wish => ingredient_of(wish))
    .filter(id => roles.fixed_tenths(id, recipe, fixed) > 0)
    .sorted_by(id => F64(recipe.total(id)) / F64(roles.fixed_tenths(id, recipe, fixed)))

  var goals = copy self
  for id in partly_locked {
    goals.flourless.retain(wish => ingredient_of(wish) != id)
    for stage in roles.free_stages(recipe.ingredient(id), recipe, fixed) {
      goals.demands.push(:equal(:amount(:cell(id, stage)), 0))
    }

    if goals.keeping(@wetnesses()) is some(found) { return found }
  }

  none
}

fn Goals.meeting(self, needed: [Goal]) -> List<F64>? {
  point = try solver.solve_firmly(@space, @demands + needed, @recipes + @proportions + @sizes)
  if is_light_enough(point) { point } else { none }
}

fn is_light_enough(point: [F64]) -> Bool { point.sum() * 10 <= F64(max_tenths) }

// Whether the batch has swollen, and the dough hasn't.
fn Goals.keeps_too_much_back(self, point: [F64]) -> Bool {
  dough = @space.value(:weight(@space.recipe.dough()), point)
  limit = F64(max_swelling) * max(@space.value(:batch, @space.start()), dough)
  @space.value(:batch, point) > limit
}

// For when the locks make a percentage or a starter move, or cost a wetness.
fn Goals.keeping_most(self, usual: [F64]) -> List<F64> {
  var point = @best_found(usual)
  if @overfills_dough(point) { point = @keeping([]) else point }
  if @overfeeds_a_stage(point) { point = @keeping(@dough_wetness) else point }

  // As in `solve_near`, changing the mixture that's kept back is no way to keep the dough's.
  simpler = Goals { ..self, space: @space.with_same_kept_mix() }
  if not @meets_all(point, @dough_wetness) and simpler.keeping(@dough_wetness) is not none {
    point = @keeping(@dough_wetness) else point
  }

  for wetness in @early_wetnesses {
    if not @meets(point, wetness) { point = @also_keeping(wetness, point) else point }
  }

  point
}

// Whether something is above its percentage, with more of it weighed into the last bowl. A trial
// can't tell that another amount of flour would give the typed figure without that. More in an
// early stage may be the locks' doing, so it only counts if the dough's wetness is fixed.
fn Goals.overfills_dough(self, point: [F64]) -> Bool {
  (@flourless + @topping_up).any(wish => {
    id = ingredient_of(wish)
    if not excess.is_above_percentage(id, @space, point) { return false }

    cell = Measure.amount(:cell(id, @space.recipe.dough()))
    is_topped_up = excess.exceeds(cell, excess.flour_growth(@space, point), @space, point)
      and not @meets(point, @same(cell, @space.start()))
    is_topped_up or (@dough_wetness.is_empty() and excess.exceeds(:total(id), 1, @space, point))
  })
}

// Whether a starter is beyond its recipe in an early stage's cell, and above its percentage too.
fn Goals.overfeeds_a_stage(self, point: [F64]) -> Bool {
  @feeding.any(wish => {
    :ratio(cell, flour, _) = wish else return false
    :amount(:cell(id, _)) = cell else return false
    excess.is_beyond_recipe(cell, excess.growth(flour, @space, point), @space, point)
      and excess.is_above_percentage(id, @space, point)
  })
}

// Keeps one more wetness than `point` does. For that, a starter may keep its percentage and not its
// stage's recipe. Then the grams that reach the dough are held, and so is what's kept back, since
// either could make room to pile it in.
fn Goals.also_keeping(self, wetness: Goal, point: [F64]) -> List<F64>? {
  wetnesses = @met(point, @wetnesses()) + [wetness]
  others = @flourless_as_at(point)
    + @starters.map(wish => @in_grams(wish, @grams(:flour, point)))
    + @amounts_at(point, slot => slot is :kept(_))
  if @keeping(wetnesses) is some(found) { return found }

  // More of a starter reaches the dough if its stage swells, but that's no way to keep a wetness.
  found = try @meeting(others + wetnesses)
  if found.sum() > F64(max_swelling) * point.sum() { none } else { found }
}

// Has the starters follow their stages, and keeps all that `point` kept.
fn Goals.fed(self, point: [F64]) -> List<F64>? {
  needed = @demands + @flourless_as_at(point) + @met(point, @wetnesses()) + @feeding + @topping_up

  // A proportion that holds the flour still does no harm once the dough's wetness is safe.
  proportions = if @meets_all(point, @dough_wetness) {
    copy @proportions
  } else {
    @proportions.map(wish => if @meets(point, wish) { wish } else { @held(wish, point) })
  }

  wished = @early_wetnesses + @recipes + proportions + @sizes + @dough_wetness
  found = try solver.solve_from(point, @space, needed, wished)
  if is_light_enough(found) { found } else { none }
}

// A goal that the grams behind a ratio stay as they are at `point`.
fn Goals.held(self, wish: Goal, point: [F64]) -> Goal {
  :ratio(part, _, _) = wish else return wish
  @same(if part is :part(:ingredient(id), _, _) { :total(id) } else { part }, point)
}

// What has lost its percentage at `point` stays just where it is.
fn Goals.flourless_as_at(self, point: [F64]) -> List<Goal> {
  @flourless.flat_map(wish => {
    if @meets(point, wish) { return [wish] }
    @amounts_at(point, slot => slot is :cell(id, _) and id == ingredient_of(wish))
  })
}

fn ingredient_of(percentage: Goal) -> IngredientId {
  :ratio(:part(:ingredient(id), _, _), _, _) = percentage else panic("it's a percentage")
  id
}

fn Goals.amounts_at(self, point: [F64], is_wanted: fn(Slot) -> Bool) -> List<Goal> {
  @space.recipe.amounts.keys().filter(is_wanted).map(slot => @same(:amount(slot), point))
}

fn Goals.same(self, measure: Measure, point: [F64]) -> Goal {
  :equal(measure, @space.value(measure, point))
}

fn Goals.in_dough(self, part: Part) -> Measure { part_in(part, @space.recipe.dough()) }

fn Goals.grams(self, part: Part, point: [F64]) -> F64 { @space.value(@in_dough(part), point) }

fn Goals.met(self, point: [F64], goals: [Goal]) -> List<Goal> {
  goals.filter(goal => @meets(point, goal))
}

fn Goals.meets(self, point: [F64], goal: Goal) -> Bool { @meets_all(point, [goal]) }

fn Goals.meets_all(self, point: [F64], goals: [Goal]) -> Bool {
  solver.meets_all(@space, point, goals)
}
