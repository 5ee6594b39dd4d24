// The state of the interface, and what the baker can do to it. There are no ports here.
import ./figures { Figure }
import ./grid { Spot }
import ./messages
import ./numbers
import ./recipe
import ./sheet { Refusal, Sheet }

pub type Notice = done(Text) | refused(Text)

// What a line of typing is for.
pub type Question = figure(Figure)

pub data Prompt { question: Question, label: Text, answer: Text }

pub data App {
  sheet: Sheet,
  // The cursor's place in `grid.layout`.
  row: Size = 0,
  column: Size = 0,
  prompt: Prompt? = none,
  notice: Notice? = none,
  // The figures that the last change moved.
  moved: Set<Figure> = Set(),
  // The locks that the last refusal named.
  blocking: List<Figure> = [],
  // The sheets that undo and redo lead to, with the nearest last. Locking is a step too, so going
  // back takes a lock off before its figure can move.
  past: List<Frozen<Sheet>> = [],
  future: List<Frozen<Sheet>> = [],
}

pub fn App.new(take sheet: Sheet) -> App {
  var app = App { sheet }
  app.go_to(:figure(:wetness(app.sheet.recipe.dough())))
  app
}

pub fn App.spot(self) -> Spot { grid.layout(@sheet.recipe)[@row][@column] }

// The cursor stops at the edges of the table.
pub fn App.move(edit self, down: Int, right: Int) {
  spots = grid.layout(@sheet.recipe)
  @row = (@row + down).clamp(0, spots.size - 1)
  @column = (@column + right).clamp(0, spots[0].size - 1)

  // A refusal stays in view while the baker goes to the locks that it names.
  if @blocking.is_empty() { @notice = none }
}

pub fn App.go_to(edit self, spot: Spot) {
  for row, spots in grid.layout(@sheet.recipe) {
    if spots.find(spot) is some(column) { return @move(row - @row, column - @column) }
  }
}

pub fn App.toggle_lock(edit self) {
  :figure(figure) =
    @spot() else return @refuse("That can't be locked. It never moves unless you change it.")
  sheet = @sheet.with_lock_toggled(figure) catch reason { return @refuse_change(reason, "") }
  verb = if sheet.locks.has(figure) { "Locked" } else { "Unlocked" }
  @accept(sheet, "{verb} {figure.name(@sheet.recipe)}.")
}

// Starts overtyping what's under the cursor, with the key that was pressed.
pub fn App.start_typing(edit self, typed: Str) {
  :figure(figure) = @spot() else return @refuse("That isn't a figure that you can type.")
  if @sheet.locks.has(figure) { return @refuse_change(:locked(figure), "") }
  @ask(:figure(figure), figure.name(@sheet.recipe) + figure.unit().hint, typed)
}

fn App.ask(edit self, question: Question, label: Str, answer: Str) {
  (@prompt, @notice, @blocking) = (Prompt { question, label, answer }, none, [])
}

// An answer that can't be read stays open, to be corrected.
pub fn App.submit(edit self) {
  prompt = copy @prompt else return
  answer = prompt.answer.trim()
  if not answer.is_empty() {
    @answer(prompt.question, answer) catch problem { return @refuse(problem.message()) }
  }

  @prompt = none
}

fn App.answer(edit self, question: Question, answer: Str) {
  match question {
    :figure(figure) => @overtype(figure, answer)
  }
}

fn App.overtype(edit self, figure: Figure, answer: Str) {
  unit = figure.unit()
  reading =
    numbers.parse(answer.trim_suffix(unit.suffix.trim()).trim(), unit.places, recipe.max_tenths)
  change = "{figure.name(@sheet.recipe)} at {figure.quantity(reading)}"
  sheet = @sheet.overtyped(figure, reading) catch reason { return @refuse_change(reason, change) }
  @accept(sheet, "Set {change}.")
}

pub fn App.undo(edit self) {
  sheet = @past.pop() else return @refuse("There's nothing to undo.")
  @future.push(Frozen.of(@sheet))
  @show(sheet.value, "Undone.")
}

pub fn App.redo(edit self) {
  sheet = @future.pop() else return @refuse("There's nothing to redo.")
  @past.push(Frozen.of(@sheet))
  @show(sheet.value, "Redone.")
}

fn App.accept(edit self, take sheet: Sheet, text: Str) {
  if sheet != @sheet {
    @past.push(Frozen.of(@sheet))
    @future.clear()
  }

  @show(sheet, text)
}

fn App.show(edit self, take sheet: Sheet, text: Str) {
  before = replace(edit @sheet, sheet)
  existing = Set.of(figures.all(before.recipe))
  @moved = Set.of(figures.all(@sheet.recipe).filter(figure => {
    existing.has(figure) and figure.reading(before.recipe) != figure.reading(@sheet.recipe)
  }))

  @tell(text)
}

fn App.refuse_change(edit self, reason: Refusal, change: Str) {
  @refuse(messages.refusal(reason, change, @sheet.recipe))
  if reason is :locked(figure) { @blocking = [figure] }
  if reason is :conflict(conflict) { @blocking = conflict.locks }
}

fn App.tell(edit self, text: Str) { (@notice, @blocking) = (:done(text), []) }

fn App.refuse(edit self, text: Str) { (@notice, @blocking) = (:refused(text), []) }
