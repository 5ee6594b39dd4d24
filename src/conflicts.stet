// Explains a change that can't be made.
import ./balance { Change }
import ./figures { Figure }
import ./measures { Space, part_in }
import ./recipe { Slot, StageId, max_tenths }
import ./solver { least_grams }

pub data Conflict {
  // These are enough to rule the change out, and no fewer of them are. If there are none, it's the
  // empty cells that rule it out.
  locks: List<Figure>,
  // None if even a negative amount wouldn't help, as when the locks already decide the figure, or
  // if the solver finds no telling one.
  shortfall: Shortfall?,
}

pub type Place = slot(Slot) | passed_on(StageId)

// Where the change would need a negative amount, and how many tenths of a gram below zero.
pub data Shortfall { place: Place, tenths: Int }

pub fn explain(change: Change, locks: [Figure]) -> Conflict {
  claim every named in result.locks { locks.has(named) }

  // Finding that there's no answer is the slow part, so this lets go of many locks at a time before
  // it tries them one by one.
  var needed = copy locks, group_size = locks.size
  while group_size > 0 {
    for group in locks.chunks(group_size) {
      others = needed.filter(other => not group.has(other))
      if others.size < needed.size and change.solve(others) is none { needed = others }
    }

    group_size /= 2
  }

  Conflict { locks: needed, shortfall: shortfall(change, needed) }
}

// Solves again with negative amounts allowed, and finds the lowest.
fn shortfall(change: Change, locks: [Figure]) -> Shortfall? {
  point = try change.solve(locks, floor: -F64(max_tenths / 10))
  space = Space.new(change.draft)
  if not is_to_scale(space, point) { return none }

  amounts =
    change.draft.amounts.keys().map(slot => (Place.slot(slot), space.value(:amount(slot), point)))
  passed = change.draft.stages.map(
    stage => (Place.passed_on(stage.id), space.value(:passed_on(stage.id), point))
  )

  // A negative amount drags its stage down too, and is the better explanation.
  for candidates in [amounts, passed] {
    if candidates.min_by(((_, grams)) => grams) is some((place, grams)) and grams < -1e-4 {
      return Shortfall { place, tenths: max(try (-grams * 10).round().to_int(), 1) }
    }
  }

  none
}

// With negative amounts allowed, the solver may shrink the flour to the least that it can, or run
// off to tonnes. The amounts that it has then say nothing about the recipe.
fn is_to_scale(space: Space, point: [F64]) -> Bool {
  flour = space.value(part_in(:flour, space.recipe.dough()), point)
  (flour - least_grams).abs() > least_grams / 2
    and point.sum(grams => grams.abs()) <= 10 * space.start().sum()
}
