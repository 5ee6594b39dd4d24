// A recipe with its locks. Every change goes through here, and whatever the solver proposes is
// checked in whole numbers before it's accepted. choice.stet picks among the answers that pass.
import ./balance { Change, Entry }
import ./choice
import ./conflicts { Conflict }
import ./drafts
import ./figures { Figure }
import ./flaws { Flaw }
import ./loads { Misfit }
import ./recipe { Amount, Capacity, Recipe, Slot, Stage, StageId, Tenths }
import ./rounding { TooHeavy }
import ./wishes { Preference }

pub type Sheet { pub readonly recipe: Recipe, pub readonly locks: List<Figure> }
  // **Nothing negative.** An amount can't be, by its type, and nor can what a stage passes on.
  claim not flaws.is_overdrawn(@recipe)

  // **It can be mixed.** A loaf fits the dough's mixer, and no stage takes too many loads.
  claim loads.misfit(@recipe) is none

  // The claims about following a recipe from bowl to bowl suppose this.
  claim @recipe.has_distinct_stages()

pub Sheet is Equal

pub type Refusal =
  | locked(Figure)  // The change is to a locked figure itself.
  | conflict(Conflict)
  | too_heavy
  | misfit(Misfit)
  | no_reading  // There's nothing there to lock.
  | zero_loaf
  | zero_mixer
  | failed_check  // The solver's answer wasn't accurate enough.

pub fn Sheet.new(take recipe: Recipe, take locks: List<Figure>) -> Sheet {
  claim if succeeds {
    identical(result.recipe, old recipe) and result.locks == old locks
  }

  if flaws.find(recipe, locks) is some(flaw) { fail flaw }
  if loads.misfit(recipe) is not none { fail Flaw.small_mixer }
  Sheet { recipe, locks }
}

pub fn Sheet.with_lock_toggled(self, figure: Figure) -> Sheet {
  claim if succeeds { identical(result.recipe, @recipe) }
  claim if succeeds {
    every other: Figure {
      result.locks.has(other) == (@locks.has(other) != (other == figure))
    }
  }

  if @locks.has(figure) {
    return Sheet { ..self, locks: @locks.filter(lock => lock != figure) }
  }

  if figure.reading(@recipe) is none { fail Refusal.no_reading }
  Sheet { ..self, locks: @locks + [figure] }
}

// **Locked figures never move.**
spec fn keeps_locks(before: Sheet, after: Sheet) -> Bool {
  after.locks == before.locks and reads_as_locked(before, after.recipe)
}

spec fn reads_as_locked(before: Sheet, after: Recipe) -> Bool {
  every lock in before.locks { lock.reading(after) == lock.reading(before.recipe) }
}

pub fn Sheet.overtyped(self, figure: Figure, reading: Int) -> Sheet {
  require 0 <= reading <= recipe.max_tenths

  claim if succeeds { keeps_locks(self, result) }
  claim if succeeds { figure.reading(result.recipe) == some(reading) }

  if figure.reading(@recipe) == some(reading) { return self }
  if @locks.has(figure) { fail Refusal.locked(figure) }
  if figure is :loaves | :loaf_weight and reading == 0 { fail Refusal.zero_loaf }

  var draft = copy @recipe
  if figure is :amount(slot) { _ = draft.amounts.get_or_insert(slot, Amount.of_tenths(0)) }
  typed = Entry { figure, reading }
  change = @change(draft, typed, wishes.preference_after(figure, @locks))
  usual = @usual_answer(change)
  if figure.reading(usual) != some(reading) { fail Refusal.failed_check }
  @with_recipe(choice.after_typing(self, change, typed, usual))
}

// Takes on a draft whose ingredients, stages or cells differ, and rebalances it if a lock needs
// that.
pub fn Sheet.reshaped(self, draft: Recipe) -> Sheet {
  claim if succeeds { keeps_locks(self, result) }

  remaining = Set.of(figures.all(draft))
  for lock in @locks {
    is_emptied = lock is :amount(slot) and not draft.amounts.has(slot)
    if is_emptied or not remaining.has(lock) { fail Refusal.locked(lock) }
  }

  if @passes_check(draft) { return @with_recipe(draft) }
  change = @change(draft, none, :same_weights)
  @with_recipe(choice.after_reshaping(self, change, @usual_answer(change)))
}

// The recipe is rebalanced just as if 0 g had been typed, and then that cell is emptied.
pub fn Sheet.keeping_nothing_back(self, stage: StageId) -> Sheet {
  claim if succeeds { keeps_locks(self, result) }

  sheet = @overtyped(:amount(:kept(stage)), 0)
  sheet.reshaped(drafts.empty_slot(sheet.recipe, :kept(stage)))
}

// The most whole loaves, at their present weight, that the dough's present loads can hold.
pub fn Sheet.loaves_to_fill(self) -> Int? {
  loads.loaves_to_fill(@recipe, loaves => {
    filled = @overtyped(:loaves, try Tenths.of(1_00 * loaves)).recipe catch _ { return none }
    if filled.loaf == @recipe.loaf { filled.weight(filled.dough()) } else { none }
  })
}

// Sets the tenths of a gram that a stage's mixer holds, or with none, takes its limit away.
pub fn Sheet.with_mixer(self, stage: StageId, tenths: Tenths?) -> Sheet {
  claim if succeeds { keeps_locks(self, result) }

  // **A mixer never moves a weight.**
  claim if succeeds {
    stages = result.recipe.stages
    identical(result.recipe, Recipe { ..@recipe, stages })
      and stages.size == @recipe.stages.size
      and every at, each in stages { Stage { ..@recipe.stages[at], mixer: each.mixer } == each }
  }

  var draft = copy @recipe
  draft.stages[@recipe.position(stage)].mixer = if tenths is some(holds) {
    Capacity.of(holds) else fail Refusal.zero_mixer
  } else {
    none
  }

  if not @passes_check(draft) { panic("no figure depends on a mixer") }
  @with_recipe(draft)
}

fn Sheet.change(self, draft: Recipe, typed: Entry?, preference: Preference) -> Change {
  Change { before: @recipe, draft, typed, preference }.allowing_for_rounding(@locks)
}

// The answer that a choice starts from. If there's none, the change is refused.
fn Sheet.usual_answer(self, change: Change) -> Recipe {
  claim if succeeds { is_sound(self, result) }

  proposal = change.usual_answer(@locks) catch TooHeavy(_) { fail Refusal.too_heavy }
  recipe = proposal else fail Refusal.conflict(conflicts.explain(change, @locks))
  if flaws.find(recipe, []) == some(Flaw.too_heavy) { fail Refusal.too_heavy }
  if not @passes_check(recipe) { fail Refusal.failed_check }
  recipe
}

spec fn is_sound(before: Sheet, after: Recipe) -> Bool {
  after.has_distinct_stages() and not flaws.is_overdrawn(after) and reads_as_locked(before, after)
}

fn Sheet.passes_check(self, recipe: Recipe) -> Bool {
  claim if result { is_sound(self, recipe) }

  flaws.find(recipe, @locks) is none
    and @locks.all(lock => lock.reading(recipe) == lock.reading(@recipe))
}

// Whether an answer is sound, and gives any figure that was typed.
pub spec fn gives(before: Sheet, typed: Entry?, after: Recipe) -> Bool {
  is_sound(before, after)
    and if typed is some(entry) { entry.figure.reading(after) == some(entry.reading) } else { true }
}

pub fn Sheet.can_take(self, typed: Entry?, recipe: Recipe) -> Bool {
  claim if result { gives(self, typed, recipe) }

  if typed is some(entry) and entry.figure.reading(recipe) != some(entry.reading) { return false }
  @passes_check(recipe)
}

// Takes on the answer that was chosen. If it doesn't suit a mixer, no other is sought.
fn Sheet.with_recipe(self, take recipe: Recipe) -> Sheet {
  proved require is_sound(self, recipe)

  claim if succeeds {
    identical(result.recipe, old recipe) and keeps_locks(self, result)
  }

  if loads.misfit(recipe) is some(misfit) { fail Refusal.misfit(misfit) }
  Sheet { recipe, locks: @locks }
}
