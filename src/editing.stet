// Typing over a spot, and changing the table's rows and columns.
part of app

// Starts overtyping the number under the cursor, with the key that was pressed.
pub fn App.start_typing(edit self, typed: Str) {
  match @spot() {
    :figure(figure) if @sheet.locks.has(figure) => @refuse_change(:locked(figure), "")
    :figure(figure) => @ask(:figure(figure), typed)
    :content(id, part) => @ask(:content(id, part), typed)
    :mixer(id) => @ask(:mixer(id), typed)
    :blank
      | :label(_)
      | :ingredient(_)
      | :stage(_)
      | :carried_in(_)
      | :destination(_)
      | :loads(_) => @refuse("That isn't a figure that you can type.")
  }
}

// Edits whatever is under the cursor.
pub fn App.open(edit self) {
  match @spot() {
    :ingredient(id) => @ask(:name(:ingredient(id)), @spot().text(@sheet.recipe))
    :stage(id) => @ask(:name(:stage(id)), @spot().text(@sheet.recipe))
    :destination(id) => @reroute(id)
    :blank | :label(_) | :content(_, _) | :carried_in(_) | :figure(_) | :mixer(_) | :loads(_) =>
      @start_typing("")
  }
}

pub fn App.ask_title(edit self) { @ask(:name(:title), copy @sheet.recipe.title) }

pub fn App.ask_new_ingredient(edit self) { @ask(:name(:new_ingredient), "") }

// It goes to the left of the cursor's stage, or else of the dough.
pub fn App.ask_new_stage(edit self) {
  before = if grid.layout(@sheet.recipe)[0][@column] is :stage(id) {
    id
  } else {
    @sheet.recipe.dough()
  }

  @ask(:name(:new_stage(before)), "")
}

// Removes the ingredient or the stage under the cursor, or empties the cell.
pub fn App.remove(edit self) {
  recipe = copy @sheet.recipe
  match @spot() {
    :ingredient(id) =>
      @remove_named(drafts.remove_ingredient(recipe, id), recipe.ingredient(id).name)
    :stage(id) => {
      draft = drafts.remove_stage(recipe, id)
        else return @refuse("The last stage is the dough, so it has to stay.")
      @remove_named(draft, recipe.stage(id).name)
    }
    :figure(:amount(:kept(stage))) => @keep_nothing_back(stage)
    :figure(:amount(slot)) => {
      name = Figure.amount(slot).name(recipe)
      @reshape(drafts.empty_slot(recipe, slot), "emptying {name}", "Emptied {name}.")
    }
    :mixer(id) => {
      name = mixer_name(id, recipe)
      @set_mixer(id, none, "emptying {name}", "Emptied {name}.")
    }
    else => @refuse("Only a cell, or the name of an ingredient or a stage, can be removed.")
  }
}

fn App.remove_named(edit self, draft: Recipe, name: Str) {
  @reshape(draft, "removing {name}", "Removed {name}. Press u to undo.")
}

fn App.keep_nothing_back(edit self, stage: StageId) {
  claim tells_of_changes(@notice, :other, old @sheet, @sheet)
  claim tells_of_swings(@notice, :figure(:amount(:kept(stage))), old @sheet, @sheet)

  name = Figure.amount(:kept(stage)).name(@sheet.recipe)
  done = "Emptied {name}."
  if not @sheet.recipe.amounts.has(:kept(stage)) { return @leave_as_is(done) }
  sheet = @sheet.keeping_nothing_back(stage) catch reason {
    return @refuse_change(reason, "emptying {name}")
  }

  @accept(sheet, done, :figure(:amount(:kept(stage))))
}

fn App.ask(edit self, question: Question, answer: Str) {
  (@prompt, @notice, @blocking) = (Prompt { question, answer }, none, [])
}

pub fn Question.label(self, recipe: Recipe) -> Text {
  match self {
    :figure(figure) => "{figure.name(recipe)}{figure.unit().hint}:"
    :content(id, part) => "{content_name(id, part, recipe)} (%):"
    :mixer(id) => "{mixer_name(id, recipe)} (g):"
    :name(:title) => "Title:"
    :name(:ingredient(_) | :stage(_)) => "Name:"
    :name(:new_ingredient) => "New ingredient:"
    :name(:new_stage(_)) => "New stage:"
  }
}

type Unreadable { message: Text }

spec fn being_typed(prompt: Prompt?) -> Cause {
  match prompt?.question {
    some(:figure(figure)) => :figure(figure)
    some(:content(_, _)) => :content
    else => :other
  }
}

// An answer that can't be read stays open, to be corrected.
pub fn App.submit(edit self) {
  claim tells_of_changes(@notice, being_typed(old @prompt), old @sheet, @sheet)
  claim tells_of_swings(@notice, being_typed(old @prompt), old @sheet, @sheet)

  prompt = copy @prompt else return
  answer = unicode.trim(prompt.answer)
  if answer.is_empty() { return @cancel() }
  @answer(prompt.question, answer) catch problem { return @refuse(problem.message) }
  @prompt = none
}

// Types as many loaves as the dough's present loads can hold.
pub fn App.fill_mixer(edit self) {
  claim tells_of_changes(@notice, :figure(:loaves), old @sheet, @sheet)
  claim tells_of_swings(@notice, :figure(:loaves), old @sheet, @sheet)

  loaves = @sheet.loaves_to_fill() else return @refuse("Type what the dough's mixer holds first.")
  if @sheet.locks.has(:loaves) { return @refuse_change(:locked(:loaves), "") }
  @answer(:figure(:loaves), "{loaves}") catch problem { @refuse(problem.message) }
}

// Closes the prompt, and clears any refusal with its marks.
pub fn App.cancel(edit self) { (@prompt, @notice, @blocking) = (none, none, []) }

fn App.answer(edit self, question: Question, answer: Str) {
  match question {
    :figure(figure) => @overtype(figure, read_number(answer, figure.unit(), max_tenths))
    :content(id, part) => @set_content(id, part, read_number(answer, :percent, 1000))
    :mixer(id) => {
      tenths = read_number(answer, :grams, max_tenths)
      change = "{mixer_name(id, @sheet.recipe)} at {numbers.format_short(tenths, 1)} g"
      @set_mixer(id, tenths, change, "Set {change}.")
    }
    :name(named) => @give_name(named, answer)
  }
}

fn read_number(answer: Str, unit: figures.Unit, max_count: Size) -> Int {
  digits = answer.trim_suffix(unit.suffix.trim()).trim()
  numbers.parse(digits, unit.places, max_count) catch problem {
    fail Unreadable { message: problem.message() }
  }
}

fn App.overtype(edit self, figure: Figure, reading: Int) {
  // **What you type is what you get,** or else you're told that it's refused.
  claim match @notice {
    some(:done(_)) => figure.reading(@sheet.recipe) == some(reading)
    some(:refused(_)) => true
    none => false
  }

  claim tells_of_changes(@notice, :figure(figure), old @sheet, @sheet)
  claim tells_of_swings(@notice, :figure(figure), old @sheet, @sheet)

  change = "{figure.name(@sheet.recipe)} at {figure.quantity(reading)}"
  if figure.reading(@sheet.recipe) == some(reading) { return @leave_as_is("Set {change}.") }
  sheet = @sheet.overtyped(figure, reading) catch reason { return @refuse_change(reason, change) }
  @accept(sheet, "Set {change}.", :figure(figure))
}

fn content_name(id: IngredientId, part: Part, recipe: Recipe) -> Text {
  "{recipe.ingredient(id).name}'s own {hints.noun(part)}"
}

fn App.set_content(edit self, id: IngredientId, part: Part, share: Int) {
  claim tells_of_changes(@notice, :other, old @sheet, @sheet)
  claim tells_of_swings(@notice, :content, old @sheet, @sheet)

  draft = drafts.set_content(@sheet.recipe, id, part, share)
    else fail Unreadable { message: "Its flour and water would come to more than 100%." }
  change = "{content_name(id, part, @sheet.recipe)} at {numbers.format_short(share, 1)}%"
  @reshape(draft, change, "Set {change}.", :content)
}

fn mixer_name(id: StageId, recipe: Recipe) -> Text { "{recipe.stage(id).name} mixer" }

fn App.set_mixer(edit self, id: StageId, tenths: Tenths?, change: Str, done: Str) {
  claim tells_of_changes(@notice, :other, old @sheet, @sheet)

  sheet = @sheet.with_mixer(id, tenths) catch reason { return @refuse_change(reason, change) }
  if sheet == @sheet { @leave_as_is(done) } else { @accept(sheet, done) }
}

fn App.give_name(edit self, named: Named, name: Str) {
  claim tells_of_changes(@notice, :other, old @sheet, @sheet)

  if not is_name(name) {
    fail Unreadable { message: "A name is one line of printable text." }
  }

  if is_taken(@sheet.recipe, named, name) {
    fail Unreadable { message: "There's already one called {name}." }
  }

  recipe = copy @sheet.recipe
  match named {
    :title => @rename(Recipe { ..recipe, title: name })
    :ingredient(id) => @rename(drafts.rename_ingredient(recipe, id, name))
    :stage(id) => @rename(drafts.rename_stage(recipe, id, name))
    :new_ingredient => {
      draft = drafts.add_ingredient(recipe, name)
      added = draft.ingredients[recipe.ingredients.size]
      guess = "{numbers.format_short(added.flour, 1)}% flour and {numbers.format_short(added.water, 1)}% water"
      @add(
        draft,
        :figure(:amount(:cell(added.id, draft.dough()))),
        "Added {name}, as {guess}. Correct those if they're off.",
      )
    }
    :new_stage(before) => {
      draft = drafts.add_stage(recipe, name, before)
      @add(
        draft,
        :stage(draft.stages[recipe.position(before)].id),
        "Added {name}. Type grams in its column.",
      )
    }
  }
}

// Two ingredients or two stages with one name couldn't be told apart on a card.
fn is_taken(recipe: Recipe, named: Named, name: Str) -> Bool {
  key = unicode.name_key(name)
  match named {
    :title => false
    :ingredient(_) | :new_ingredient => recipe.ingredients.any(
      each => named != :ingredient(each.id) and unicode.name_key(each.name) == key
    )
    :stage(_) | :new_stage(_) =>
      recipe.stages.any(each => named != :stage(each.id) and unicode.name_key(each.name) == key)
  }
}

fn App.rename(edit self, draft: Recipe) { @reshape(draft, "renaming it", "Renamed.") }

fn App.add(edit self, draft: Recipe, added: Spot, done: Str) {
  @reshape(draft, "adding it", done)
  @place_cursor(added)
}

// `change` is what to call it if it's refused, and `done` is what to say if it isn't.
fn App.reshape(edit self, draft: Recipe, change: Str, done: Str, cause: Cause = :other) {
  claim tells_of_changes(@notice, cause, old @sheet, @sheet)
  claim tells_of_swings(@notice, cause, old @sheet, @sheet)

  sheet = @sheet.reshaped(draft) catch reason { return @refuse_change(reason, change) }
  if sheet == @sheet { @leave_as_is(done) } else { @accept(sheet, done, cause) }
}
