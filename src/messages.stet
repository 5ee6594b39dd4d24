// What the baker is told about a change.
import ./conflicts { Conflict, Shortfall }
import ./figures { Figure }
import ./numbers
import ./recipe { Recipe, Stage }
import ./sheet { Refusal }

// `change` is what was tried, worded to begin a sentence. `recipe` is as it was before.
pub fn refusal(reason: Refusal, change: Str, recipe: Recipe) -> Text {
  match reason {
    :locked(figure) => "{figure.name(recipe)} is locked. Unlock it with Space first."
    :conflict(found) => "Refused: {change} {conflict(found, recipe)}"
    :too_heavy => "Refused: {change} would take the batch past ten tonnes."
    :no_reading => "There's no figure there to lock."
    :zero_loaf => "Refused: loaves and their weight have to be more than 0."
    :failed_check => "Refused: {change} can't be worked out to the last digit."
  }
}

pub fn wetness_change(stage: Stage, before: Recipe, after: Recipe) -> Text {
  figure = Figure.wetness(stage.id)
  (was, now) = (wetness(figure.reading(before)), wetness(figure.reading(after)))
  "{stage.name}'s wetness went from {was} to {now}."
}

pub fn wetness(reading: Int?) -> Text {
  if reading is some(tenths) { "{numbers.format_short(tenths, 1)}%" } else { "none" }
}

fn conflict(found: Conflict, recipe: Recipe) -> Text {
  reason = if found.shortfall is some(short) {
    "would need {shortfall(short, recipe)}."
  } else if found.locks.is_empty() {
    "can't be reached with the cells that are filled in."
  } else {
    "would move a locked figure."
  }

  if found.locks.is_empty() { return "{reason} No lock is in the way." }

  names = found.locks.map(lock => lock_name(lock, recipe)).join(", ")
  "{reason} Conflicting {if found.locks.size == 1 { "lock" } else { "locks" }}: {names}."
}

fn shortfall(short: Shortfall, recipe: Recipe) -> Text {
  what = match short.place {
    :slot(slot) => Figure.amount(slot).name(recipe)
    :passed_on(stage) => "{recipe.stage(stage).name} to go on"
  }

  "-{numbers.format_short(short.tenths, 1)} g of {what}"
}

fn lock_name(lock: Figure, recipe: Recipe) -> Text {
  reading = lock.reading(recipe) else panic("a locked figure has a reading")
  "{lock.name(recipe)} ({lock.quantity(reading)})"
}
