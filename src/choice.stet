// Chooses among the solver's answers to a change.
//
// The *usual* answer follows the wishes in wishes.stet, and most changes end there. But it can keep
// every lock and still spoil the bread, so the six remedies below are tried in turn. A remedy's
// answer only replaces the best so far if it passes the sheet's check and does better. NOTES.md has
// the rules that they're for, under "What moves".
import ./balance { Change, Entry }
import ./harms { Harm, LostPercentages }
import ./recipe { Recipe }
import ./rounding { TooHeavy }
import ./sheet { Sheet, gives }

// Remedies 1 to 4, which are tried again if remedy 5 limits the change.
fn least_harmful(sheet: Sheet, change: Change, typed: Entry, usual: Recipe) -> Recipe {
  proved require gives(sheet, typed, usual)

  claim gives(sheet, typed, result)

  (before, locks, figure) = (sheet.recipe, sheet.locks, typed.figure)
  spares_wetness = harms.spares_wetness(figure, before)
  var best = copy usual

  // 1. The usual wishes put percentages ahead of the dough's wetness, so they may change a wetness
  // or pile something in. The search in wetness.stet is made to avoid both (rule 7).
  if spares_wetness {
    harm = harms.harm(before, best, figure, locks)
    if harm != Harm {}
        and checked(sheet, typed, () => change.answer_keeping_wetnesses(locks, best)) is some(found)
        and harms.harm(before, found, figure, locks).beats(harm) {
      best = found
    }
  }

  // 2. A wish can be met by spoiling a stage, so that less of something is kept back with it.
  // That's hard to see in an answer, so this is always tried.
  if checked(sheet, typed, () => change.answer_with_same_kept_mix(locks)) is some(found)
      and harms.spoils_less(found, best, before, figure, locks) {
    best = found
  }

  // 3. If a stage is still swamped, this takes away all that it could gain by swelling.
  if harms.swamps_a_stage(before, best)
      and checked(sheet, typed, () => change.answer_with_fixed_kept_fractions(locks)) is some(found)
      and harms.spoils_less(found, best, before, figure, locks) {
    best = found
  }

  // 4. Any answer so far may have cut the milk or the like, where flour and the wettest ingredient
  // would have done (rule 9). This comes after them, so that it has the last word.
  if spares_wetness {
    lost = harms.lost_percentages(before, best, figure, locks)
    if lost != LostPercentages {}
        and checked(sheet, typed, () => change.answer_keeping_percentages(locks)) is some(found)
        and harms.lost_percentages(before, found, figure, locks).beats(lost) {
      best = found
    }
  }

  best
}

// The answer to a figure that's typed.
pub fn after_typing(sheet: Sheet, change: Change, typed: Entry, usual: Recipe) -> Recipe {
  proved require gives(sheet, typed, usual)

  claim gives(sheet, typed, result)

  locks = sheet.locks
  var best = least_harmful(sheet, change, typed, usual)

  // 5. That may have put salt or the like into an early stage to keep a wetness. Rule 14 outranks
  // all of the above, so the choice starts again, among answers that keep to the stages' recipes.
  if change.limited_to_stage_recipes(locks, usual, best) is some(limited) {
    if limited.is_within_limits(usual) {
      best = least_harmful(sheet, limited, typed, usual)
    } else if checked(sheet, typed, () => limited.usual_answer(locks)) is some(found) {
      best = least_harmful(sheet, limited, typed, found)
    }
  }

  // 6. That may have left a scrap of dough, or a soup (rule 13). This comes last, since it only
  // finds an answer that gives up nothing that the others won.
  checked(sheet, typed, () => change.answer_with_old_dough_weight(locks, best)) else best
}

// The answer to a change of rows, stages or cells. That only moves what a lock forces, so just
// remedy 5 applies.
pub fn after_reshaping(sheet: Sheet, change: Change, take usual: Recipe) -> Recipe {
  proved require gives(sheet, none, usual)

  claim gives(sheet, none, result)

  limited = change.limited_to_stage_recipes(sheet.locks, usual, usual) else return usual
  checked(sheet, none, () => limited.usual_answer(sheet.locks)) else usual
}

// Returns none if a remedy has no answer, or one that's too heavy or fails the sheet's check. None
// of those refuses the change, since the usual answer would do.
fn checked(sheet: Sheet, typed: Entry?, propose: fn() -> Recipe? fails TooHeavy) -> Recipe? {
  claim if result is some(recipe) { gives(sheet, typed, recipe) }

  recipe = try (propose() catch TooHeavy(_) { none })
  if sheet.can_take(typed, recipe) { recipe } else { none }
}
