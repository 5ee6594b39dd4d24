// Searches for an answer when it isn't known which percentages the locks allow.
//
// If an ingredient's grams are locked, the wish for its percentage can only be met by holding the
// flour still, which leaves the water to make up the weight. So this guesses the dough's flour,
// tries out which percentages and shares the locks allow with that much, and wishes for just those.
part of wetness

// The second guess is nearly always right.
const max_guesses = 6

fn Goals.best_found(self, usual: [F64]) -> List<F64> {
  found = if @search(usual) is some(point) and is_light_enough(point) { point } else { copy usual }

  // What's kept back can lead the search astray, but not once the early stages are settled. So this
  // doesn't miss an answer that only takes reweighing the last bowl.
  for earlier in [found, copy usual] {
    settled = @with_early_stages_of(earlier)
    point = settled.search(earlier) else continue
    if not @meets_all(point, @dough_wetness) { continue }

    // With the early stages settled, the weight may only have been made up by piling something in.
    trial = settled.try_out(@grams(:flour, point)) else continue
    if @meets_all(point, @flourless.filter(wish => @allows(wish, trial))) { return point }
  }

  found
}

fn Goals.with_early_stages_of(self, point: [F64]) -> Goals {
  dough = @space.recipe.dough()
  settled = @amounts_at(point, slot => not (slot is :cell(_, stage) and stage == dough))
  Goals { ..self, demands: settled + @demands }
}

fn Goals.search(self, first: [F64]) -> List<F64>? {
  var point = copy first, flour = @flour_needed(first, @space.recipe.ingredients)
  for _ in 0..max_guesses {
    trial = try @try_out(flour)
    point = try @solve_near(trial)
    flour = @flour_needed(point, @following(point))
    if (flour - trial.flour).abs() < 1e-6 * flour { break }
  }

  if @meets_all(point, @dough_wetness) { return point }

  // The wetness can't be kept, so the rest has to suit the flour that there really is.
  @solve_near(try @try_out(@grams(:flour, point)))
}

// The flour that a point's dough would have, if its flour, its water and these ingredients were
// back in proportion.
fn Goals.flour_needed(self, point: [F64], following: [Ingredient]) -> F64 {
  if @dough_wetness.is_empty() { return @grams(:flour, point) }
  start = @space.start()
  @grams(:flour, start) * @grams_with(following, point) / @grams_with(following, start)
}

// The dough's flour and water, and whatever else is in these ingredients.
fn Goals.grams_with(self, ingredients: [Ingredient], point: [F64]) -> F64 {
  solids = ingredients.sum(each => {
    @grams(:ingredient(each.id), point) * F64(1000 - each.flour - each.water) / 1000
  })

  @grams(:flour, point) + @grams(:water, point) + solids
}

// The ingredients that kept their percentages.
fn Goals.following(self, point: [F64]) -> List<Ingredient> {
  @space.recipe.ingredients.filter(
    each => wishes.same_percentage(@space, each.id) is some(wish) and @meets(point, wish)
  )
}

// What the locks allow in a dough with so much flour.
type Trial { flour: F64, point: List<F64> }

// Asks for every percentage and share in grams, and not for the dough's weight. That way, only a
// lock can stop something from following the flour.
fn Goals.try_out(self, flour: F64) -> Trial? {
  dough_weight = Measure.weight(@space.recipe.dough())
  demands =
    @demands.filter(demand => not (demand is :equal(measure, _) and measure == dough_weight))
  locked = demands.filter(demand => demand is :ratio(_, whole, _) and whole == @in_dough(:flour))
  ratios = locked + @flourless + @feeding + @recipes + @proportions
  wished = ratios.map(wish => @in_grams(wish, flour)) + wishes.same_kept(@space.recipe)
  Trial { flour, point: try solver.solve(@space, demands, wished) }
}

fn Goals.in_grams(self, wish: Goal, flour: F64) -> Goal {
  if wish is :ratio(part, whole, ratio) and whole == @in_dough(:flour) {
    :equal(part, ratio * flour)
  } else {
    wish
  }
}

fn Goals.allows(self, wish: Goal, trial: Trial) -> Bool {
  @meets(trial.point, @in_grams(wish, trial.flour))
}

// What couldn't follow the flour in the trial stays at the grams that it got to.
fn Goals.as_allowed(self, wished: [Goal], trial: Trial) -> List<Goal> {
  wished.map(wish => if @allows(wish, trial) { wish } else { @held(wish, trial.point) })
}

// Everything else is tied down ahead of the wetnesses, so only flours and liquid can move to keep
// them.
fn Goals.solve_near(self, trial: Trial) -> List<F64>? {
  others =
    @as_allowed(@flourless + @topping_up, trial) + @feeding.map(wish => @held(wish, trial.point))
  later = @recipes + @as_allowed(@proportions, trial) + @sizes
  point = try solver.solve_from(
    trial.point,
    @space,
    @demands,
    others + @early_wetnesses + @dough_wetness + later,
  )

  needed = @demands + @met(point, others) + @dough_wetness
  if @meets_all(point, needed) { return point }

  // As a last resort, an early stage's wetness gives way to the dough's. That has to help in
  // itself, and not just by leaving more or less of a locked ingredient in what's kept back.
  if solver.solve(@space.with_same_kept_mix(), needed, []) is none { return point }
  solver.solve_from(point, @space, needed, others + @early_wetnesses + later) else point
}
