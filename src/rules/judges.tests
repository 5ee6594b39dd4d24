// How the tests of several rules judge an answer. These go by the model and the reference, and
// mustn't call harms.stet, roles.stet or excess.stet, or one slip would change both.
import ../balance { Change, Entry }
import ../figures { Figure }
import ../flaws
import ../helpers
import ../model { Model }
import ../recipe { Ingredient, IngredientId, Recipe }
import ../reference { Limit, Target }
import ../sheet { Sheet }

// What the proportions that hold after any other figure make of a change, if that would be
// accepted.
pub fn usual_answer(start: Sheet, figure: Figure, reading: Int) -> Recipe? {
  typed = Entry { figure, reading }
  change = Change {
    before: start.recipe,
    draft: start.recipe,
    typed,
    preference: :same_proportions,
  }

  recipe = try (change.usual_answer(start.locks) catch _ { none })
  is_sound = flaws.find(recipe, start.locks) is none
    and figure.reading(recipe) == some(reading)
    and helpers.shown(recipe, start.locks) == helpers.shown(start.recipe, start.locks)
  if is_sound { recipe } else { none }
}

// In a random bread, this is anything but flour and water.
pub fn is_extra(ingredient: Ingredient) -> Bool {
  ingredient.flour < 1000 and ingredient.water < 1000
}

// The grams of something in the dough, given its thousandths of each ingredient.
pub fn baked_sum(recipe: Recipe, share: fn(Ingredient) -> Int) -> F64 {
  Model.of(recipe).mixed(recipe.dough(), share)
}

pub fn other_wetnesses(recipe: Recipe, typed: Figure) -> List<Figure> {
  recipe.stages.map(stage => Figure.wetness(stage.id)).filter(figure => figure != typed)
}

pub fn cells_of(recipe: Recipe, id: IngredientId) -> List<Figure> {
  recipe.amounts.keys()
    .filter(slot => slot is :cell(each, _) and each == id)
    .map(slot => Figure.amount(slot))
}

// The figures that say that an extra was left alone. A starter keeps its grams, and anything else
// its percentage, unless the baker has said otherwise.
pub fn extras_left_alone(start: Sheet, typed: Figure) -> List<Figure> {
  start.recipe.ingredients.filter(is_extra).flat_map(each => {
    cells = cells_of(start.recipe, each.id)
    percent = Figure.percent(each.id)
    if percent == typed or start.locks.has(percent) { return [] }
    is_locked = start.locks.has(:total(each.id)) or cells.all(cell => start.locks.has(cell))
    if is_locked or each.flour > 0 { cells } else { [percent] }
  })
}

pub fn flourless_percentages(start: Sheet, typed: Figure) -> List<Figure> {
  extras_left_alone(start, typed).filter(figure => figure is :percent(_))
}

// Limits the extras among these ingredients, in each early stage, to the grams that it has.
pub fn as_weighed(recipe: Recipe, ingredients: [Ingredient]) -> List<Limit> {
  model = Model.of(recipe)
  recipe.stages.filter(stage => stage.into is not none).flat_map(stage => {
    has_flour = Figure.wetness(stage.id).reading(recipe) is not none
    ingredients.filter(is_extra).map(each => Limit {
      id: each.id,
      stage: stage.id,
      size: if has_flour { :flour(stage.id) } else { :weight(stage.id) },
      grams: model.grams_in(each.id, stage.id),
    })
  })
}

// The same limit, as a proportion of its stage's flour, or of its weight if it has no flour.
pub fn in_proportion(recipe: Recipe, limit: Limit) -> Limit {
  Limit { ..limit, grams: 0, per_gram: limit.grams / max(Model.of(recipe).grams(limit.size), 0.1) }
}

// The extras of which an early stage has more than it had, and more than its recipe calls for.
pub fn beyond_recipe(before: Recipe, after: Recipe) -> List<Ingredient> {
  model = Model.of(after)
  before.ingredients.filter(each => as_weighed(before, [each]).any(limit => {
    allowed = max(limit.grams, in_proportion(before, limit).per_gram * model.grams(limit.size))
    model.grams_in(each.id, limit.stage) > allowed + 0.05
  }))
}

// Whether the last bowl can make up an ingredient's percentage, so that no other has to.
pub fn can_top_up(start: Sheet, typed: Figure, ingredient: Ingredient) -> Bool {
  cell = Figure.amount(:cell(ingredient.id, start.recipe.dough()))
  cell.reading(start.recipe) is not none and cell != typed and not start.locks.has(cell)
}

// Whether the targets can be met with these ingredients within each early stage's recipe. The
// reference starts from the fractions that `near` keeps back.
pub fn can_meet_unpiled(
  before: Recipe,
  targets: [Target],
  limited: [Ingredient],
  near: Recipe,
) -> Bool {
  limits = as_weighed(before, limited)
  reference.can_meet(near, targets, limits)
    or reference.can_meet(near, targets, limits.map(limit => in_proportion(before, limit)))
}

// The locks, the typed figure and the early stages' figures among those that are kept, leaving out
// the percentages and what's kept back.
pub fn apart_from_percentages(start: Sheet, kept: [Figure], typed: Target) -> List<Target> {
  early = kept.filter(each => each != :wetness(start.recipe.dough()))
  (reference.as_in(start.recipe, start.locks + early) + [typed]).filter(
    target => target.figure is not :percent(_) | :amount(:kept(_))
  )
}

// Whether flour and water can give the typed figure and keep these others. Nothing else may go
// beyond an early stage's recipe, unless that's just for its percentage. Either the reference or
// the table may find a way, since each misses some when a stage is kept back.
pub fn can_keep(start: Sheet, kept: [Figure], figure: Figure, reading: Int) -> Bool {
  (before, typed) = (start.recipe, reference.typed(figure, reading))
  extras = extras_left_alone(start, figure).filter(each => each.reading(before) is not none)
  held = reference.as_in(before, start.locks + extras + kept)
  topped_up = before.ingredients.filter(each => can_top_up(start, figure, each))
  way = way_by_locking(start, kept, figure, reading)
  piled = way.map(found => beyond_recipe(before, found))
  if piled is some([]) { return true }

  is_found = (piled is some(found) and not found.any(each => topped_up.has(each)))
    or can_meet_unpiled(before, held + [typed], topped_up, before)
  targets = apart_from_percentages(start, kept, typed)
  is_found and can_meet_unpiled(before, targets, before.ingredients, way else before)
}

// The baker could show that by locking them and all the extras, which leaves the table nothing to
// choose.
fn way_by_locking(start: Sheet, kept: [Figure], figure: Figure, reading: Int) -> Recipe? {
  var sheet = copy start
  for lock in extras_left_alone(start, figure) + kept {
    if sheet.locks.has(lock) { continue }
    sheet = sheet.with_lock_toggled(lock) catch :no_reading { continue }
  }

  way = try usual_answer(sheet, figure, reading)
  if helpers.shown(way, kept) == helpers.shown(start.recipe, kept) { way } else { none }
}

// The extras whose percentage went up, though they have no lock and weren't typed.
pub fn risen(start: Sheet, typed: Figure, after: Recipe) -> List<Ingredient> {
  start.recipe.ingredients.filter(each => {
    percent = Figure.percent(each.id)
    is_extra(each)
      and percent != typed
      and not start.locks.has(:total(each.id))
      and not cells_of(after, each.id).all(cell => start.locks.has(cell))
      and (percent.reading(after) else 0) > (percent.reading(start.recipe) else 0)
  })
}

// Whether an answer raises no extra's percentage and no starter's grams, and takes no early stage
// beyond its recipe.
pub fn raises_nothing(start: Sheet, typed: Figure, after: Recipe) -> Bool {
  starters = start.recipe.ingredients.filter(each => is_extra(each) and each.flour > 0)
  risen(start, typed, after).is_empty()
    and starters.all(each => after.total(each.id) <= start.recipe.total(each.id))
    and beyond_recipe(start.recipe, after).is_empty()
}

pub fn has_shrunk(before: Recipe, after: Recipe) -> Bool {
  3 * after.weight(after.dough()) < before.weight(before.dough())
}

fn is_harmless(start: Sheet, typed: Figure, after: Recipe) -> Bool {
  var watched = other_wetnesses(start.recipe, typed)
  if typed == :wetness(after.dough()) { watched += extras_left_alone(start, typed) }
  helpers.shown(after, watched) == helpers.shown(start.recipe, watched)
    and raises_nothing(start, typed, after)
    and not (typed is :percent(_) | :flour_share(_) | :wetness(_)
      and has_shrunk(start.recipe, after))
}

// It only gives way to an answer that wins a percentage back, keeps every wetness, and has lost no
// percentage but where a cell is locked.
pub fn expect_harmless_answer_stays(start: Sheet, typed: Figure, usual: Recipe, answer: Recipe) {
  if answer == usual or not is_harmless(start, typed, usual) { return }

  wetnesses = other_wetnesses(start.recipe, typed)
  expect helpers.shown(answer, wetnesses) == helpers.shown(start.recipe, wetnesses)

  percentages = flourless_percentages(start, typed)
  lost = percentages.filter(each => each.reading(answer) != each.reading(start.recipe))
  expect percentages.any(each => not lost.has(each) and each.reading(usual) != each.reading(answer))
  expect lost.all(
    each => each is :percent(id) and cells_of(answer, id).any(cell => start.locks.has(cell))
  )
}
