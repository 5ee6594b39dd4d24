// Keeps salt, yeast and the like from going into an early stage beyond its recipe, for the sake of
// a wetness. The dough's percentages don't show that, since it can come from another bowl, or the
// batch can swell to match.
part of balance

// The same change, with what's in the early stages limited to their recipes as far as the locks
// allow. Returns none if the `best` answer so far has piled in nothing that it could do without.
pub fn Change.limited_to_stage_recipes(
  self,
  locks: [Figure],
  usual: Recipe,
  best: Recipe,
) -> Change? {
  if @preference is :same_weights and not locks.any(lock => lock is :wetness(_)) { return none }

  (space, first, point) = (Space.new(@draft), Space.new(usual).start(), Space.new(best).start())
  typed_grams_of = if @typed is some(entry) { entry.figure.grams_of() } else { none }
  all = extras(@draft).filter(each => some(each.id) != typed_grams_of)
  piled = all.filter(each => each.is_beyond_recipe(space, point))
  if piled.is_empty() { return none }

  // The others are limited too, or the next one along would be piled in instead.
  spoiled = if @needs_piles(locks, best) { piled.map(each => each.stage) } else { [] }
  limited =
    all.filter(each => spoiled.has(each.stage) or not @may_be_for_percentage(each, locks, best))

  // A limit is dropped if the locks or the typed figure break it. Those that the usual answer is
  // within are tried first, since they can all be met.
  wished = limited
    .sorted_by(each => each.is_beyond_recipe(space, first))
    .flat_map(each => each.undiluted_limit(space, first))
  least = try solver.solve_from(
    first,
    space,
    @demands(locks),
    wished + piled.map(each => each.less_than_at(space, point)),
  )
  allowed =
    limited.filter(each => solver.meets_all(space, least, each.undiluted_limit(space, first)))
  is_needless = piled.any(
    each => allowed.has(each) and solver.meets_all(space, least, [each.less_than_at(space, point)])
  )
  if not is_needless { return none }
  Change { ..self, limits: allowed.map(each => each.limit(space, first)) }
}

// Whether its percentage could be why an answer has more of it in an early stage, because the dough
// has no cell to make that up. A starter's percentage can be forced up by those of the flours.
fn Change.may_be_for_percentage(self, extra: Extra, locks: [Figure], answer: Recipe) -> Bool {
  last_bowl = Slot.cell(extra.id, @draft.dough())
  if @draft.amounts.has(last_bowl) and not @fixes(:amount(last_bowl), locks) { return false }

  percent = Figure.percent(extra.id)
  (percent.reading(answer) else 0) <= (percent.reading(@draft) else 0)
    or @fixes(percent, locks)
    or @draft.ingredient(extra.id).flour > 0
}

// Whether the early wetnesses that an answer keeps depend on something that's beyond a stage's
// recipe. If they could do without it once the percentages were free, it's there for those.
fn Change.needs_piles(self, locks: [Figure], answer: Recipe) -> Bool {
  (space, point) = (Space.new(@draft), Space.new(answer).start())
  freed = Change { ..self, typed: if @typed?.figure is some(:percent(_)) { none } else { @typed } }
  wetnesses = wishes.early_stages(@draft)
    .filter(stage => Figure.wetness(stage).reading(answer) == Figure.wetness(stage).reading(@draft))
    .filter_map(stage => wishes.same_wetness(space, stage))
  needed = freed.demands(locks.filter(lock => lock is not :percent(_)))
    + wetnesses
    + extras(@draft).map(each => each.limit(space, point))
  solver.solve_from(point, space, needed, []) is none
}

// All of an ingredient that's mixed in an early stage, including what other stages bring to it.
data Extra { id: IngredientId, stage: StageId }

// All but the flours and the wettest.
fn extra_ingredients(recipe: Recipe) -> List<Ingredient> {
  recipe.ingredients.filter(each => roles.role(each, recipe, []) is not :adjustable)
}

fn extras(recipe: Recipe) -> List<Extra> {
  ingredients = extra_ingredients(recipe)
  wishes.early_stages(recipe)
    .flat_map(stage => ingredients.map(each => Extra { id: each.id, stage }))
}

fn Extra.is_beyond_recipe(self, space: Space, point: [F64]) -> Bool {
  excess.is_beyond_recipe(@measure(), stage_growth(@base(space), space, point), space, point)
}

// What it has now, or what its stage's recipe calls for at `point` if that's more.
fn Extra.allowed_grams(self, space: Space, point: [F64]) -> F64 {
  max(stage_growth(@base(space), space, point), 1.0) * @grams(space, space.start())
}

// A goal that it's within the recipe. It may keep its grams if it does so at `point`, in a stage
// that hasn't grown.
fn Extra.limit(self, space: Space, point: [F64]) -> Goal {
  (base, grams) = (@base(space), @grams(space, space.start()))
  size = space.value(base, space.start())
  if size < least_grams or not (@grows(space, point) or @is_beyond_recipe(space, point)) {
    return :at_most(@measure(), grams)
  }

  :ratio_at_most(@measure(), base, grams / size)
}

// The same, but not by swelling its stage beyond its size at `point`.
fn Extra.undiluted_limit(self, space: Space, point: [F64]) -> List<Goal> {
  [@limit(space, point), :at_most(@measure(), @allowed_grams(space, point))]
}

fn Extra.less_than_at(self, space: Space, point: [F64]) -> Goal {
  :at_most(@measure(), @grams(space, point) - least_grams / 2)
}

// Whether its stage is larger at `point`. If a lock has held the flour still, the weight says.
fn Extra.grows(self, space: Space, point: [F64]) -> Bool {
  times = stage_growth(@base(space), space, point)
  if (times - 1).abs() > 1e-6 {
    times > 1
  } else {
    stage_growth(:weight(@stage), space, point) > 1 + 1e-6
  }
}

fn Extra.grams(self, space: Space, point: [F64]) -> F64 { space.value(@measure(), point) }

fn Extra.measure(self) -> Measure { part_in(:ingredient(@id), @stage) }

fn Extra.base(self, space: Space) -> Measure {
  flour = space.value(part_in(:flour, @stage), space.start())
  Base.for_stage(@stage, has_flour: flour >= least_grams).measure()
}

// How many times as large a stage is at `point`, by this measure. An empty one has no recipe to
// follow.
fn stage_growth(measure: Measure, space: Space, point: [F64]) -> F64 {
  now = space.value(measure, space.start())
  if now < least_grams { 1.0 } else { space.value(measure, point) / now }
}
