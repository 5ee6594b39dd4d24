// What the baker is told about a change.
import ./conflicts { Conflict, Shortfall }
import ./figures { Figure }
import ./loads { max_loads }
import ./numbers
import ./recipe { Ingredient, Recipe, Stage, StageId }
import ./sheet { Refusal }

// `change` is what was tried, worded to begin a sentence. `recipe` is as it was before.
pub fn refusal(reason: Refusal, change: Str, recipe: Recipe) -> Text {
  // **The locks are named.**
  claim if reason is :locked(lock) { result.contains(lock.name(recipe)) }
  claim if reason is :conflict(found) {
    every lock in found.locks { result.contains(lock.name(recipe)) }
  }

  match reason {
    :locked(figure) => "{figure.name(recipe)} is locked. Unlock it with Space first."
    :conflict(found) => "Refused: {change} {conflict(found, recipe)}"
    :too_heavy => "Refused: {change} would take the batch past ten tonnes."
    :misfit(:heavy_loaf) => "Refused: {change} would leave a loaf too heavy for the mixer."
    :misfit(:too_many_loads(stage)) =>
      "Refused: {change} would take {recipe.stage(stage).name} past {max_loads} loads."
    :no_reading => "There's no figure there to lock."
    :zero_loaf => "Refused: loaves and their weight have to be more than 0."
    :zero_mixer => "Refused: a mixer has to hold more than 0 g."
    :failed_check => "Refused: {change} can't be worked out to the last digit."
  }
}

// What the baker changed. `content` is the flour or water in an ingredient.
pub type Cause = figure(Figure) | content | other

spec fn is_unasked_change(figure: Figure, cause: Cause, before: Recipe, after: Recipe) -> Bool {
  cause != :figure(figure) and figure.reading(after) != figure.reading(before)
}

// **Never in silence.** If the wetness or the count of loads of a stage that's in both recipes, the
// loaves or their weight changes without being typed, the message names it, and says from what to
// what.
pub spec fn tells_of_changes(text: [u8], cause: Cause, before: Recipe, after: Recipe) -> Bool {
  (every stage in after.stages { tells_of_wetness(text, cause, stage, before, after) })
    and tells_of_loaves(text, cause, before, after)
    and every stage in after.stages { tells_of_loads(text, stage, before, after) }
}

spec fn tells_of_wetness(
  text: [u8],
  cause: Cause,
  stage: Stage,
  before: Recipe,
  after: Recipe,
) -> Bool {
  not before.stages.any(each => each.id == stage.id)
    or not is_unasked_change(:wetness(stage.id), cause, before, after)
    or text.contains(wetness_change(stage, before, after))
}

spec fn tells_of_loaves(text: [u8], cause: Cause, before: Recipe, after: Recipe) -> Bool {
  every figure in [Figure.loaves, Figure.loaf_weight] {
    if is_unasked_change(figure, cause, before, after) {
      text.contains(loaves_change(figure, before, after))
    }
  }
}

spec fn tells_of_loads(text: [u8], stage: Stage, before: Recipe, after: Recipe) -> Bool {
  not before.stages.any(each => each.id == stage.id)
    or loads.count_for(after, stage.id) == loads.count_for(before, stage.id)
    or text.contains(loads_change(stage, before, after))
}

// **Never another bread in silence.** If any figure but an ingredient's grams is typed, the message
// names each other share and baker's percentage that moves by over a quarter of what it read.
// It spells out an ingredient's grams, so that a slip in `is_ingredient_grams` can't hide.
pub spec fn tells_of_swings(text: [u8], cause: Cause, before: Recipe, after: Recipe) -> Bool {
  cause is :other | :figure(:amount(:cell(_, _)) | :total(_))
    or (tells_of_shares(text, cause, after.stages, before, after)
      and tells_of_percentages(text, cause, after.ingredients, before, after))
}

spec fn tells_of_shares(
  text: [u8],
  cause: Cause,
  stages: [Stage],
  before: Recipe,
  after: Recipe,
) -> Bool {
  every stage in stages {
    stage.into is none or tells_of_swing(text, cause, :flour_share(stage.id), before, after)
  }
}

spec fn tells_of_percentages(
  text: [u8],
  cause: Cause,
  ingredients: [Ingredient],
  before: Recipe,
  after: Recipe,
) -> Bool {
  every each in ingredients {
    tells_of_swing(text, cause, :percent(each.id), before, after)
  }
}

spec fn tells_of_swing(
  text: [u8],
  cause: Cause,
  figure: Figure,
  before: Recipe,
  after: Recipe,
) -> Bool {
  (some(was), some(now)) = (figure.reading(before), figure.reading(after)) else return true
  cause == :figure(figure)
    or 3 * was <= 4 * now <= 5 * was
    or text.contains(swing(figure, was, now, after))
}

// What to say once a change is accepted. `opening` says what was asked for.
pub fn with_changes(opening: Str, cause: Cause, before: Recipe, after: Recipe) -> Text {
  claim tells_of_changes(result, cause, before, after)
  claim tells_of_swings(result, cause, before, after)

  var text = with_wetness_changes(opening, cause, before, after)
  text = with_loaves_changes(text, cause, before, after)
  text = with_loads_changes(text, before, after)
  with_swings(text, cause, before, after)
}

fn with_wetness_changes(opening: Str, cause: Cause, before: Recipe, after: Recipe) -> Text {
  claim every stage in after.stages { tells_of_wetness(result, cause, stage, before, after) }

  var text = "{opening}"
  for stage in after.stages {
    if is_in(before, stage) and moved_unasked(:wetness(stage.id), cause, before, after) {
      text = followed_by(text, wetness_change(stage, before, after))
    }
  }

  text
}

// The number of loaves, and then their weight.
fn with_loaves_changes(opening: Str, cause: Cause, before: Recipe, after: Recipe) -> Text {
  claim tells_of_loaves(result, cause, before, after)
  claim every part: Text {
    if opening.contains(part) { result.contains(part) }
  }

  var text = "{opening}"
  for figure in [Figure.loaves, Figure.loaf_weight] {
    if moved_unasked(figure, cause, before, after) {
      text = followed_by(text, loaves_change(figure, before, after))
    }
  }

  text
}

fn with_loads_changes(opening: Str, before: Recipe, after: Recipe) -> Text {
  claim every stage in after.stages { tells_of_loads(result, stage, before, after) }
  claim every part: Text {
    if opening.contains(part) { result.contains(part) }
  }

  var text = "{opening}"
  for stage in after.stages {
    if is_in(before, stage)
        and loads.count_for(after, stage.id) != loads.count_for(before, stage.id) {
      text = followed_by(text, loads_change(stage, before, after))
    }
  }

  text
}

fn with_swings(opening: Str, cause: Cause, before: Recipe, after: Recipe) -> Text {
  claim tells_of_swings(result, cause, before, after)
  claim every part: Text {
    if opening.contains(part) { result.contains(part) }
  }

  var text = "{opening}"
  if cause is :other or (cause is :figure(typed) and typed.is_ingredient_grams()) { return text }

  for at, stage in after.stages {
    invariant tells_of_shares(text, cause, after.stages[..at], before, after)

    if stage.into is not none {
      text = with_swing(text, cause, :flour_share(stage.id), before, after)
    }
  }

  for at, each in after.ingredients {
    invariant tells_of_shares(text, cause, after.stages, before, after)
    invariant tells_of_percentages(text, cause, after.ingredients[..at], before, after)

    text = with_swing(text, cause, :percent(each.id), before, after)
  }

  text
}

fn with_swing(text: Str, cause: Cause, figure: Figure, before: Recipe, after: Recipe) -> Text {
  claim tells_of_swing(result, cause, figure, before, after)
  claim every part: Text {
    if text.contains(part) { result.contains(part) }
  }

  (some(was), some(now)) = (figure.reading(before), figure.reading(after)) else return "{text}"
  if cause == :figure(figure) or 4 * (now - was).abs() <= was { return "{text}" }
  followed_by(text, swing(figure, was, now, after))
}

// A stage that was just added has nothing to be compared with.
fn is_in(recipe: Recipe, stage: Stage) -> Bool { recipe.stages.any(each => each.id == stage.id) }

fn moved_unasked(figure: Figure, cause: Cause, before: Recipe, after: Recipe) -> Bool {
  cause != :figure(figure) and figure.reading(after) != figure.reading(before)
}

fn followed_by(text: Str, sentence: Str) -> Text {
  claim result.contains(sentence)
  claim every part: Text {
    if text.contains(part) { result.contains(part) }
  }

  "{text} {sentence}"
}

fn wetness_change(stage: Stage, before: Recipe, after: Recipe) -> Text {
  claim result
    == stage.name
      + "'s wetness went from "
      + written_wetness(Figure.wetness(stage.id).reading(before))
      + " to "
      + written_wetness(Figure.wetness(stage.id).reading(after))
      + "."

  figure = Figure.wetness(stage.id)
  (was, now) = (wetness(figure.reading(before)), wetness(figure.reading(after)))
  "{stage.name}'s wetness went from {was} to {now}."
}

spec fn written_wetness(reading: Int?) -> [u8] {
  if reading is some(tenths) { numbers.written_tenths(tenths) + "%" } else { "none" }
}

fn wetness(reading: Int?) -> Text {
  claim result == written_wetness(reading)

  if reading is some(tenths) { "{numbers.format_short(tenths, 1)}%" } else { "none" }
}

fn loaves_change(figure: Figure, before: Recipe, after: Recipe) -> Text {
  (some(was), some(now)) = (figure.reading(before), figure.reading(after))
    else panic("a sheet's loaves and their weight have readings")
  "{figure.name(after)} went from {figure.quantity(was)} to {figure.quantity(now)}."
}

fn loads_change(stage: Stage, before: Recipe, after: Recipe) -> Text {
  (was, now) = (loads.count_for(before, stage.id), loads.count_for(after, stage.id))
  "{stage.name}'s loads went from {was} to {now}."
}

fn swing(figure: Figure, was: Int, now: Int, recipe: Recipe) -> Text {
  name = match figure {
    :flour_share(stage) => "{recipe.stage(stage).name}'s share of flour"
    :percent(id) => "{recipe.ingredient(id).name}"
    else => figure.name(recipe)
  }

  "{name} went from {figure.quantity(was)} to {figure.quantity(now)}."
}

fn conflict(found: Conflict, recipe: Recipe) -> Text {
  claim every lock in found.locks { result.contains(lock.name(recipe)) }

  reason = if found.shortfall is some(short) {
    "would need {shortfall(short, recipe)}."
  } else if found.locks.is_empty() {
    "can't be reached with the cells that are filled in."
  } else {
    "would move a locked figure."
  }

  if found.locks.is_empty() { return "{reason} No lock is in the way." }

  names = found.locks.map(lock => lock_name(lock, recipe)).join(", ")
  "{reason} Conflicting {if found.locks.size == 1 { "lock" } else { "locks" }}: {names}."
}

fn shortfall(short: Shortfall, recipe: Recipe) -> Text {
  what = match short.place {
    :slot(slot) => Figure.amount(slot).name(recipe)
    :passed_on(stage) => "{recipe.stage(stage).name} to go on"
  }

  "-{numbers.format_short(short.tenths, 1)} g of {what}"
}

fn lock_name(lock: Figure, recipe: Recipe) -> Text {
  claim result.contains(lock.name(recipe))

  reading = lock.reading(recipe) else panic("a locked figure has a reading")
  "{lock.name(recipe)} ({lock.quantity(reading)})"
}
