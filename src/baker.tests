// A baker at the table, for tests that say which figure they mean, and not which keys reach it. A
// step has to be accepted, unless its name begins with `try`.
import ./app { App }
import ./figures { Figure }
import ./grid { Spot }
import ./helpers
import ./recipe { IngredientId, Recipe, StageId }
import ./sample
import ./sheet { Sheet }

pub data Baker { app: App }

pub fn Baker.new(take sheet: Sheet = sample.starting_sheet()) -> Baker {
  Baker { app: App.new(sheet) }
}

pub fn cell(ingredient: IngredientId, stage: StageId) -> Figure {
  :amount(:cell(ingredient, stage))
}

// Types a line at the prompt, if one is open.
pub fn answer(edit app: App, text: Str) {
  edit prompt = app.prompt else return
  prompt.answer = text
  app.submit()
}

fn Baker.expect_done(self) { expect @app.notice is some(:done(_)) }

// Moving the cursor takes a key, which ends any run of Enters.
pub fn Baker.go_to(edit self, spot: Spot) {
  @app.stop_rerouting()
  @app.go_to(spot)
  expect @app.spot() == spot
}

pub fn Baker.try_typing(edit self, spot: Spot, text: Str) {
  @go_to(spot)
  @app.start_typing("")
  answer(edit @app, text)
}

pub fn Baker.type_at(edit self, spot: Spot, text: Str) {
  @try_typing(spot, text)
  @expect_done()
}

pub fn Baker.overtype(edit self, figure: Figure, text: Str) { @type_at(:figure(figure), text) }

pub fn Baker.set_mixer(edit self, stage: StageId, text: Str) { @type_at(:mixer(stage), text) }

pub fn Baker.toggle_locks(edit self, toggled: [Figure]) {
  for figure in toggled {
    @go_to(:figure(figure))
    @app.toggle_lock()
    @expect_done()
  }
}

pub fn Baker.remove(edit self, spot: Spot) {
  @go_to(spot)
  @app.remove()
  @expect_done()
}

pub fn Baker.empty(edit self, figure: Figure) { @remove(:figure(figure)) }

pub fn Baker.add_ingredient(edit self, name: Str) -> IngredientId {
  @app.ask_new_ingredient()
  answer(edit @app, name)
  @expect_done()
  @recipe().ingredients.last()?.id else panic("it was added")
}

pub fn Baker.add_stage(edit self, name: Str, before: StageId = sample.dough) -> StageId {
  @go_to(:stage(before))
  @app.ask_new_stage()
  answer(edit @app, name)
  @expect_done()
  @recipe().stages[@recipe().position(before) - 1].id
}

// Sends a stage into the next one that it can go into.
pub fn Baker.reroute(edit self, stage: StageId) {
  @go_to(:destination(stage))
  @app.open()
  @expect_done()
}

// The starting sourdough, once Space has been pressed on these figures and another has been typed.
pub fn typing(toggled: [Figure], figure: Figure, text: Str) -> Baker {
  var baker = Baker()
  baker.toggle_locks(toggled)
  baker.overtype(figure, text)
  baker
}

// A stage with 100 g each of bread flour and water, which goes into the levain.
pub fn Baker.add_first_build(edit self) -> StageId {
  first = @add_stage("First build", before: sample.levain)
  @reroute(first)
  for id in [sample.bread_flour, sample.water] { @overtype(cell(id, first), "100") }
  first
}

// The starting sourdough with its starter in a first build, and that stage.
pub fn two_builds() -> (Baker, StageId) {
  var baker = Baker()
  first = baker.add_first_build()
  baker.overtype(cell(sample.starter, first), "20")
  baker.empty(cell(sample.starter, sample.levain))
  (baker, first)
}

// The message about a change that was accepted.
pub fn Baker.told(self) -> Text {
  some(:done(text)) = @app.notice else panic("nothing was accepted")
  text
}

pub fn Baker.refusal(self) -> Text {
  some(:refused(text)) = @app.notice else panic("nothing was refused")
  text
}

pub fn Baker.recipe(self) -> read Recipe { @app.sheet.recipe }

pub fn Baker.sees(self, wanted: [Figure]) -> Text { helpers.shown(@recipe(), wanted) }
