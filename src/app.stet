// The state of the interface, and what the baker can do to it. There are no ports here.
part editing, rerouting

import unicode
import ./drafts
import ./figures { Figure }
import ./grid { Spot }
import ./hints
import ./messages { Cause }
import ./numbers
import ./recipe { IngredientId, Name, Part, Recipe, StageId, Tenths, is_name, max_tenths }
import ./sheet { Refusal, Sheet }

pub type Notice = done(Text) | refused(Text)

// What a line of typing is for.
pub type Question = figure(Figure) | content(IngredientId, Part) | mixer(StageId) | name(Named)

pub type Named =
  | title
  | ingredient(IngredientId)
  | stage(StageId)
  | new_ingredient
  | new_stage(before: StageId)

pub data Prompt { question: Question, answer: Text }

pub type Page = table | cards | keys

pub type App {
  pub readonly sheet: Sheet,
  pub page: Page = :table,
  // The cards are printed once the terminal has been given back.
  pub prints_on_exit: Bool = false,
  // The cursor's place in `grid.layout`.
  pub readonly row: Size = 0,
  pub readonly column: Size = 0,
  pub prompt: Prompt? = none,
  pub readonly notice: Notice? = none,
  pub save_failure: LogLine? = none,
  // The figures, mixers and counts of loads that the last change moved.
  pub readonly moved: Set<Spot> = Set(),
  // The locks that the last refusal named.
  pub readonly blocking: List<Figure> = [],
  // The sheets that undo and redo lead to, with the nearest last. Locking is a step too, so going
  // back takes a lock off before its figure can move.
  pub readonly past: List<Frozen<Sheet>> = [],
  pub readonly future: List<Frozen<Sheet>> = [],
  rerouting: Rerouting? = none,
}
  // **A refusal changes nothing.** The recipe, its locks and the steps to undo only ever change
  // along with a message that says what was done.
  claim every method {
    @notice is some(:done(_))
      or (identical(@sheet, old @sheet)
        and identical(@past, old @past)
        and identical(@future, old @future))
  }

  // **Locked figures never move,** whatever the baker does, even by undo or redo.
  claim every method { holds_locks(old @sheet, @sheet) }
  claim leads_to(@past, @sheet) and leads_to(@future, @sheet)
  claim if @rerouting is some(run) { can_go_on(run, @sheet) }

  // **No wetness, number of loaves, loaf weight or count of loads changes in silence.** `submit`
  // and `fill_mixer` claim the same of all but the figure that's typed.
  claim every pub method except [undo, redo, submit, fill_mixer] {
    tells_of_changes(@notice, :other, old @sheet, @sheet)
  }

spec fn tells_of_changes(notice: Notice?, cause: Cause, before: Sheet, after: Sheet) -> Bool {
  identical(before.recipe, after.recipe)
    or (notice is some(:done(text))
      and messages.tells_of_changes(text, cause, before.recipe, after.recipe))
}

spec fn tells_of_swings(notice: Notice?, cause: Cause, before: Sheet, after: Sheet) -> Bool {
  identical(before.recipe, after.recipe)
    or (notice is some(:done(text))
      and messages.tells_of_swings(text, cause, before.recipe, after.recipe))
}

// Whatever is locked in either sheet reads the same in both.
spec fn holds_locks(one: Sheet, other: Sheet) -> Bool {
  identical(one.recipe, other.recipe) or every lock in one.locks + other.locks {
    lock.reading(one.recipe) == lock.reading(other.recipe)
  }
}

spec fn leads_to(steps: [Frozen<Sheet>], sheet: Sheet) -> Bool {
  (every at in 1..steps.size { holds_locks(steps[at - 1].value, steps[at].value) })
    and (steps.size == 0 or holds_locks(steps[steps.size - 1].value, sheet))
}

pub fn App.new(take sheet: Sheet) -> App {
  var app = App { sheet }
  app.go_to(:figure(:wetness(app.sheet.recipe.dough())))
  if app.sheet.recipe.ingredients.is_empty() { app.tell("Press a to add an ingredient.") }
  app
}

pub fn App.spot(self) -> Spot { grid.layout(@sheet.recipe)[@row][@column] }

pub fn App.move(edit self, down: Int, right: Int) {
  @put_cursor(@row + down, @column + right)
  @dismiss_notice()
}

// The cursor stops at the edges of the table.
fn App.put_cursor(edit self, row: Int, column: Int) {
  spots = grid.layout(@sheet.recipe)
  @row = row.clamp(0, spots.size - 1)
  @column = column.clamp(0, spots[0].size - 1)
}

pub fn App.go_to(edit self, spot: Spot) {
  @place_cursor(spot)
  @dismiss_notice()
}

// Leaves the cursor where it is if the table has no such spot.
fn App.place_cursor(edit self, spot: Spot) {
  for row, spots in grid.layout(@sheet.recipe) {
    if spots.find(spot) is some(column) { (@row, @column) = (row, column) }
  }
}

// A refusal stays in view while the baker goes to the locks that it names.
fn App.dismiss_notice(edit self) {
  if @blocking.is_empty() { @notice = none }
}

pub fn App.toggle_lock(edit self) {
  :figure(figure) =
    @spot() else return @refuse("That can't be locked. It never moves unless you change it.")
  sheet = @sheet.with_lock_toggled(figure) catch reason { return @refuse_change(reason, "") }
  verb = if sheet.locks.has(figure) { "Locked" } else { "Unlocked" }
  @accept(sheet, "{verb} {figure.name(@sheet.recipe)}.")
}

pub fn App.undo(edit self) {
  if @past.is_empty() { return @refuse("There's nothing to undo.") }
  @take_step(:back, "Undone.")
}

pub fn App.redo(edit self) {
  if @future.is_empty() { return @refuse("There's nothing to redo.") }
  @take_step(:forward, "Redone.")
}

// `done` says what was asked for, and the message goes on to say what else changed.
fn App.accept(edit self, take sheet: Sheet, done: Str, cause: Cause = :other) {
  proved require holds_locks(@sheet, sheet)

  claim identical(@sheet, old sheet)
    and @notice is some(:done(shown))
    and shown == messages.with_changes(done, cause, (old @sheet).recipe, @sheet.recipe)
  claim tells_of_changes(@notice, cause, old @sheet, @sheet)
  claim tells_of_swings(@notice, cause, old @sheet, @sheet)

  text = messages.with_changes(done, cause, @sheet.recipe, sheet.recipe)
  @take_step(:to(sheet), text)
}

type Step = back | forward | to(Sheet)

// The only place where the sheet changes.
fn App.take_step(edit self, take step: Step, text: Str) {
  proved require if step is :to(sheet) { holds_locks(@sheet, sheet) }

  claim if (old step) is :to(sheet) { identical(@sheet, sheet) }
  claim @notice is some(:done(shown)) and shown == text

  @stop_rerouting()
  is_back = step is :back
  next = match take step {
    :back => (@past.pop() else panic("there's a step to undo")).value
    :forward => (@future.pop() else panic("there's a step to redo")).value
    :to(sheet) => {
      @future.clear()
      sheet
    }
  }

  before = Frozen.of(replace(edit @sheet, next))
  if is_back { @future.push(before) } else { @past.push(before) }
  @moved = moved_spots(before.recipe, @sheet.recipe)
  @put_cursor(@row, @column)  // The table may have shrunk.
  @tell(text)
}

// A change that leaves the sheet as it was isn't a step to undo.
fn App.leave_as_is(edit self, text: Str) {
  @moved.clear()
  @tell(text)
}

fn moved_spots(before: Recipe, after: Recipe) -> Set<Spot> {
  existing = Set.of(movable_spots(before))
  Set.of(movable_spots(after)
    .filter(spot => { existing.has(spot) and spot.text(before) != spot.text(after) }))
}

fn movable_spots(recipe: Recipe) -> List<Spot> {
  var spots = figures.all(recipe).map(figure => Spot.figure(figure))
  for stage in recipe.stages { spots.extend([:mixer(stage.id), :loads(stage.id)]) }
  spots
}

fn App.refuse_change(edit self, reason: Refusal, change: Str) {
  claim @notice is some(:refused(text)) and text == messages.refusal(reason, change, @sheet.recipe)

  @refuse(messages.refusal(reason, change, @sheet.recipe))
  if reason is :locked(figure) { @blocking = [figure] }
  if reason is :conflict(conflict) { @blocking = conflict.locks }
}

fn App.tell(edit self, text: Str) { (@notice, @blocking) = (:done(text), []) }

fn App.refuse(edit self, text: Str) { (@notice, @blocking) = (:refused(text), []) }
