// Sizes a batch without changing its wetness, where the usual wishes would change it.
//
// If an ingredient's grams are locked, the wish for its percentage can only be met by holding the
// flour still, which leaves the water to make up the weight. So this guesses the dough's flour,
// tries out which percentages and shares the locks allow with that much, and wishes for just those.
import ./figures { Figure }
import ./measures { Measure, Space, part_in }
import ./recipe { Ingredient, Part, Recipe, max_tenths }
import ./solver { Goal }
import ./wishes

// The second guess is nearly always right.
const max_guesses = 6

type Role =
  // The dough's main liquid, which follows the wetness.
  | liquid
  // A flour, or a liquid that nothing is wetter than. More or less of it may keep the wetness.
  | adjustable
  // A starter, or something with a lock on its grams. Its percentage gives way to its stage.
  | tied
  // It keeps its percentage if the locks allow that at all.
  | free

fn role(ingredient: Ingredient, recipe: Recipe, locks: [Figure]) -> Role {
  if wishes.main_liquid(recipe, recipe.dough()) == some(ingredient.id) { return :liquid }

  is_flour = ingredient.flour > 3 * ingredient.water  // Even a stiff starter is wetter than that.
  is_wettest = ingredient.water > 0
    and recipe.ingredients.all(each => each.water <= ingredient.water or recipe.total(each.id) == 0)
  if is_flour or is_wettest { return :adjustable }

  is_locked = locks.any(lock => lock is :total(id) | :amount(:cell(id, _)) and id == ingredient.id)
  if is_locked or ingredient.flour > 0 { :tied } else { :free }
}

type Batch {
  space: Space,
  demands: List<Goal>,
  wetness: Goal,
  size: Goal,
  // These are lightest first, so that the heaviest flour makes up for one that's locked.
  roles: List<(Ingredient, Role)>,
}

// `usual` is the answer that the usual wishes gave. Returns none if there's no wetness to keep.
pub fn solve(
  space: Space,
  demands: [Goal],
  locks: [Figure],
  dough_grams: F64,
  usual: [F64],
) -> List<F64>? {
  recipe = space.recipe
  dough = recipe.dough()
  batch = Batch {
    space,
    demands: copy demands,
    wetness: try wishes.same_ratio(space, part_in(:water, dough), part_in(:flour, dough)),
    size: :equal(:weight(dough), dough_grams),
    roles: recipe.ingredients
      .sorted_by(each => recipe.total(each.id))
      .map(each => (each, role(each, recipe, locks))),
  }

  found = if batch.search(usual) is some(point) and point.sum() * 10 <= F64(max_tenths) {
    point
  } else {
    copy usual
  }

  // What's kept back can lead the search astray, but not once the early stages are settled. So this
  // doesn't miss an answer that only takes reweighing the last bowl.
  for earlier in [found, copy usual] {
    point = batch.with_early_stages_of(earlier).search(earlier) else continue
    if batch.meets(point, batch.wetness) { return point }
  }

  found
}

fn Batch.with_early_stages_of(self, point: [F64]) -> Batch {
  recipe = @space.recipe
  settled = recipe.amounts.keys()
    .filter(slot => not (slot is :cell(_, stage) and stage == recipe.dough()))
    .map(slot => Goal.equal(:amount(slot), @space.value(:amount(slot), point)))
  Batch { ..self, demands: settled + @demands }
}

fn Batch.search(self, first: [F64]) -> List<F64>? {
  var point = copy first, flour = @flour_needed(first, @space.recipe.ingredients)
  for _ in 0..max_guesses {
    trial = try @try_out(flour)
    point = try @solve_near(trial)
    flour = @flour_needed(point, @following(trial))
    if (flour - trial.flour).abs() < 1e-6 * flour { break }
  }

  if @meets(point, @wetness) { return point }

  // The wetness can't be kept, so the rest has to suit the flour that there really is.
  @solve_near(try @try_out(@grams(:flour, point)))
}

// The flour that a point's dough would have, if its flour, its water and these ingredients were
// back in proportion.
fn Batch.flour_needed(self, point: [F64], following: [Ingredient]) -> F64 {
  start = @space.start()
  @grams(:flour, start) * @grams_with(following, point) / @grams_with(following, start)
}

// The dough's flour and water, and whatever else is in these ingredients.
fn Batch.grams_with(self, ingredients: [Ingredient], point: [F64]) -> F64 {
  solids = ingredients.sum(each => {
    @grams(:ingredient(each.id), point) * F64(1000 - each.flour - each.water) / 1000
  })

  @grams(:flour, point) + @grams(:water, point) + solids
}

// What the locks allow in a dough with so much flour.
type Trial { flour: F64, point: List<F64> }

// Asks for every percentage and share in grams, and not for the dough's weight. That way, only a
// lock can stop something from following the flour.
fn Batch.try_out(self, flour: F64) -> Trial? {
  var demands = List<Goal>(), locked = List<Goal>()
  for demand in @demands {
    match demand {
      :ratio(_, whole, _) if whole == @in_dough(:flour) => locked.push(demand)
      :equal(:weight(stage), _) if stage == @space.recipe.dough() => {}
      else => demands.push(demand)
    }
  }

  first = locked + @percentages(:free)
  later = wishes.stage_shares(@space) + @percentages(:tied) + @percentages(:adjustable)
  wished = first.map(wish => in_grams(wish, flour))
    + wishes.stage_recipes(@space)
    + later.map(wish => in_grams(wish, flour))
    + wishes.same_kept(@space.recipe)
  Trial { flour, point: try solver.solve(@space, demands, wished) }
}

fn in_grams(wish: Goal, flour: F64) -> Goal {
  if wish is :ratio(part, _, ratio) { :equal(part, ratio * flour) } else { wish }
}

fn Batch.allows(self, wish: Goal, trial: Trial) -> Bool {
  @meets(trial.point, in_grams(wish, trial.flour))
}

// The ingredients that aren't adjusted, and that kept their percentages in a trial.
fn Batch.following(self, trial: Trial) -> List<Ingredient> {
  (@with_role(:free) + @with_role(:tied)).filter(
    each => @percentage(each) is some(wish) and @allows(wish, trial)
  )
}

// What couldn't follow the flour in the trial stays at the grams that it got to.
fn Batch.as_allowed(self, wished: [Goal], trial: Trial) -> List<Goal> {
  wished.map(wish => {
    :ratio(part, _, _) = wish else return wish
    if @allows(wish, trial) { return wish }
    held: Measure = if part is :part(:ingredient(id), _, _) { :total(id) } else { part }
    :equal(held, @space.value(held, trial.point))
  })
}

// Everything else is tied down ahead of the wetness, so only flours and liquid can move to keep it.
fn Batch.solve_near(self, trial: Trial) -> List<F64>? {
  others = @as_allowed(@percentages(:free) + @percentages(:tied), trial)
  recipes = wishes.stage_recipes(@space)
  later = @as_allowed(wishes.stage_shares(@space) + @percentages(:adjustable), trial)
    + [@size]
    + wishes.same_kept(@space.recipe)
  point =
    try solver.solve_from(trial.point, @space, @demands, others + recipes + [@wetness] + later)

  needed = @demands + others + [@wetness]
  if solver.meets_all(@space, point, needed) { return point }

  // As a last resort, an early stage takes more or less flour and water. That has to help in
  // itself, and not just by leaving more of a locked ingredient in what's kept back.
  if solver.solve(@space.with_same_kept_mix(), needed, []) is none { return point }
  solver.solve_from(point, @space, needed, recipes + later) else point
}

fn Batch.with_role(self, wanted: Role) -> List<Ingredient> {
  @roles.filter(each => each.1 == wanted).map(each => each.0)
}

fn Batch.percentages(self, wanted: Role) -> List<Goal> {
  @with_role(wanted).filter_map(each => @percentage(each))
}

fn Batch.percentage(self, ingredient: Ingredient) -> Goal? {
  wishes.same_ratio(@space, @in_dough(:ingredient(ingredient.id)), @in_dough(:flour))
}

fn Batch.in_dough(self, part: Part) -> Measure { part_in(part, @space.recipe.dough()) }

fn Batch.grams(self, part: Part, point: [F64]) -> F64 { @space.value(@in_dough(part), point) }

fn Batch.meets(self, point: [F64], goal: Goal) -> Bool { solver.meets_all(@space, point, [goal]) }
