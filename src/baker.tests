// A baker at the table, for tests that take many steps to set up a recipe.
import ./app { App }
import ./figures { Figure }
import ./helpers
import ./recipe { IngredientId, StageId }
import ./sample
import ./sheet { Sheet }

pub data Baker { app: App }

pub fn Baker.new(take sheet: Sheet = sample.starting_sheet()) -> Baker {
  Baker { app: App.new(sheet) }
}

pub fn cell(ingredient: IngredientId, stage: StageId) -> Figure {
  :amount(:cell(ingredient, stage))
}

fn Baker.answer(edit self, text: Str) {
  edit prompt = @app.prompt else panic("there's nothing to answer")
  prompt.answer = text
  @app.submit()
  expect @app.notice is some(:done(_))
}

pub fn Baker.overtype(edit self, figure: Figure, text: Str) {
  @app.go_to(:figure(figure))
  @app.start_typing("")
  @answer(text)
}

pub fn Baker.toggle_locks(edit self, toggled: [Figure]) {
  for figure in toggled {
    @app.go_to(:figure(figure))
    @app.toggle_lock()
  }
}

pub fn Baker.empty(edit self, figure: Figure) {
  @app.go_to(:figure(figure))
  @app.remove()
}

pub fn Baker.add_ingredient(edit self, name: Str) -> IngredientId {
  @app.ask_new_ingredient()
  @answer(name)
  @app.sheet.recipe.ingredients.last()?.id else panic("it was added")
}

pub fn Baker.add_stage(edit self, name: Str, before: StageId = sample.dough) -> StageId {
  @app.go_to(:stage(before))
  @app.ask_new_stage()
  @answer(name)
  @app.sheet.recipe.stages[@app.sheet.recipe.position(before) - 1].id
}

// The message on the screen, which may be a refusal.
pub fn Baker.told(self) -> Text {
  match @app.notice else panic("there's no message") {
    :done(text) | :refused(text) => text
  }
}

pub fn Baker.sees(self, wanted: [Figure]) -> Text { helpers.shown(@app.sheet.recipe, wanted) }
