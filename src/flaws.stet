// What a recipe has to be for its figures to mean anything. The solver's answers are checked for
// these flaws, and so are files.
import ./figures { Figure }
import ./recipe { Recipe, Slot, max_tenths, nanograms_per_tenth }

pub table Flaw | message: LogLine {
  repeated_id  | "two ingredients or two stages have the same id"
  bad_route    | "each stage has to go into a later one, apart from the last"
  stray_amount | "an amount has no place in the table"
  too_heavy    | "the batch weighs more than ten tonnes"
  bad_rounding | "a weight is far from its unrounded value"
  overdrawn    | "more of a stage is kept back than is mixed"
  tiny_loaf    | "a loaf weighs less than 0.1 g"
  stray_lock   | "a lock isn't on a figure of its own"
  small_mixer  | "a mixer is too small for a loaf, or to take its stage in 50 loads"
}

// Each test relies on the ones before it. The mixers are left to the sheet, since they mustn't
// decide among the solver's answers.
pub fn find(recipe: Recipe, locks: [Figure]) -> Flaw? {
  claim if result is none { recipe.has_distinct_stages() and not is_overdrawn(recipe) }

  if has_repeat(recipe.ingredients.map(each => each.id))
      or has_repeat(recipe.stages.map(each => each.id)) {
    return :repeated_id
  }

  if not leads_to_dough(recipe) { return :bad_route }
  if not recipe.amounts.all((slot, _) => has_place(recipe, slot)) { return :stray_amount }
  if is_too_heavy(recipe) { return :too_heavy }
  if not is_rounded_closely(recipe) { return :bad_rounding }
  if is_overdrawn(recipe) { return :overdrawn }
  if recipe.loaf < nanograms_per_tenth - 1000 { return :tiny_loaf }

  known = Set.of(figures.all(recipe))
  if has_repeat(locks) or locks.any(lock => not known.has(lock) or lock.reading(recipe) is none) {
    return :stray_lock
  }

  none
}

fn has_repeat<T: Key + Copy + Owned>(items: [T]) -> Bool { Set.of(items).size < items.size }

fn leads_to_dough(recipe: Recipe) -> Bool {
  for at, stage in recipe.stages {
    later = recipe.stages[at + 1..]
    is_routed = if stage.into is some(into) {
      later.any(each => each.id == into)
    } else {
      later.is_empty()
    }

    if not is_routed { return false }
  }

  true
}

fn has_place(recipe: Recipe, slot: Slot) -> Bool {
  match slot {
    :cell(ingredient, stage) => recipe.ingredients.any(each => each.id == ingredient)
      and recipe.stages.any(each => each.id == stage)
    :kept(stage) => recipe.stages.any(each => each.id == stage and each.into is not none)
  }
}

fn is_too_heavy(recipe: Recipe) -> Bool {
  var batch = i128(0)
  for slot, amount in recipe.amounts {
    if slot is :cell(_, _) { batch += amount.nanograms }
  }

  batch > max_tenths * nanograms_per_tenth
}

// An amount is usually within a tenth of a gram. One that makes up a locked total can be further
// off, by what the others in that total were rounded by.
fn is_rounded_closely(recipe: Recipe) -> Bool {
  recipe.amounts.all((_, amount) => {
    (amount.tenths * nanograms_per_tenth - amount.nanograms).abs() / nanograms_per_tenth
      <= recipe.amounts.size
  })
}

pub fn is_overdrawn(recipe: Recipe) -> Bool {
  claim every at, stage in recipe.stages {
    if recipe.has_distinct_stages()
        and not result
        and recipe.amounts.get(:kept(stage.id)) is some(kept) {
      kept.tenths <= recipe.follow_weight(:tenths)[at].mixed.weight
        and kept.nanograms <= recipe.follow_weight(:nanograms)[at].mixed.weight
    }
  }

  recipe.stages.any(stage => {
    recipe.passed_on(stage.id) < 0
      or recipe.nanograms(:kept(stage.id)) > recipe.exact_weight(stage.id)
  })
}
