// A baker at the table, for tests that say which figure they mean, and not which keys reach it. A
// step has to be accepted, unless its name begins with `try`.
import extra/term_ui as ui
import extra/tui
import ./app { App }
import ./figures { Figure }
import ./grid { Spot }
import ./helpers
import ./recipe { IngredientId, Recipe, StageId }
import ./sample
import ./sheet { Sheet }
import ./view

pub data Baker { app: App }

pub fn Baker.new(take sheet: Sheet = sample.starting_sheet()) -> Baker {
  Baker { app: App.new(sheet) }
}

pub fn cell(ingredient: IngredientId, stage: StageId) -> Figure {
  :amount(:cell(ingredient, stage))
}

// Types a line at the prompt, if one is open.
pub fn answer(edit app: App, text: Str) {
  edit prompt = app.prompt else return
  prompt.answer = text
  app.submit()
}

fn Baker.expect_done(self) { expect @app.notice is some(:done(_)) }

// Moving the cursor takes a key, which ends any run of Enters.
pub fn Baker.go_to(edit self, spot: Spot) {
  @app.stop_rerouting()
  @app.go_to(spot)
  expect @app.spot() == spot
}

pub fn Baker.try_typing(edit self, spot: Spot, text: Str) {
  @go_to(spot)
  @app.start_typing("")
  answer(edit @app, text)
}

pub fn Baker.type_at(edit self, spot: Spot, text: Str) {
  @try_typing(spot, text)
  @expect_done()
}

pub fn Baker.overtype(edit self, figure: Figure, text: Str) { @type_at(:figure(figure), text) }

pub fn Baker.set_mixer(edit self, stage: StageId, text: Str) { @type_at(:mixer(stage), text) }

pub fn Baker.toggle_locks(edit self, toggled: [Figure]) {
  for figure in toggled {
    @go_to(:figure(figure))
    @app.toggle_lock()
    @expect_done()
  }
}

pub fn Baker.remove(edit self, spot: Spot) {
  @go_to(spot)
  @app.remove()
  @expect_done()
}

pub fn Baker.empty(edit self, figure: Figure) { @remove(:figure(figure)) }

pub fn Baker.add_ingredient(edit self, name: Str) -> IngredientId {
  @app.ask_new_ingredient()
  answer(edit @app, name)
  @expect_done()
  @recipe().ingredients.last()?.id else panic("it was added")
}

pub fn Baker.add_stage(edit self, name: Str, before: StageId = sample.dough) -> StageId {
  @go_to(:stage(before))
  @app.ask_new_stage()
  answer(edit @app, name)
  @expect_done()
  @recipe().stages[@recipe().position(before) - 1].id
}

// Sends a stage into the next one that it can go into.
pub fn Baker.reroute(edit self, stage: StageId) {
  @go_to(:destination(stage))
  @app.open()
  @expect_done()
}

// The starting sourdough, once Space has been pressed on these figures and another has been typed.
pub fn typing(toggled: [Figure], figure: Figure, text: Str) -> Baker {
  var baker = Baker()
  baker.toggle_locks(toggled)
  baker.overtype(figure, text)
  baker
}

// The starting sourdough, with the grams that a stage's mixer holds.
pub fn mixing(stage: StageId, text: Str) -> Baker {
  var baker = Baker()
  baker.set_mixer(stage, text)
  baker
}

// A stage with 100 g each of bread flour and water, which goes into the levain.
pub fn Baker.add_first_build(edit self) -> StageId {
  first = @add_stage("First build", before: sample.levain)
  @reroute(first)
  for id in [sample.bread_flour, sample.water] { @overtype(cell(id, first), "100") }
  first
}

// The starting sourdough with its starter in a first build, and that stage.
pub fn two_builds() -> (Baker, StageId) {
  var baker = Baker()
  first = baker.add_first_build()
  baker.overtype(cell(sample.starter, first), "20")
  baker.empty(cell(sample.starter, sample.levain))
  (baker, first)
}

// Presses some keys, and returns the screen that they lead to. A Session needs no terminal.
pub fn Baker.press(edit self, keys: Str, size: (Int, Int) = (80, 24)) -> tui.Frame {
  var session = ui.Session.new(size)
  session.send_keys(keys, uses_alt: false)
  session.render((edit provider) => with ui.View = edit provider { view.show(edit @app) })
}

// A baker who has gone on to press some keys.
pub fn Baker.after(take self, keys: Str) -> Baker {
  _ = @press(keys)
  self
}

// A baker who has gone on to a spot.
pub fn Baker.at(take self, spot: Spot) -> Baker {
  @go_to(spot)
  self
}

pub fn Baker.screen(take self) -> Text { @press("").text() }

// The whole screen as one line, so that it doesn't matter where a message wraps.
pub fn Baker.words(self) -> Text { @screen().words().list().join(" ") }

// The message about a change that was accepted, which has to be on an 80 by 24 screen in full.
pub fn Baker.told(self) -> Text {
  some(:done(text)) = @app.notice else panic("nothing was accepted")
  expect @words().contains(text)
  text
}

// The same for one that was refused.
pub fn Baker.refusal(self) -> Text {
  some(:refused(text)) = @app.notice else panic("nothing was refused")
  expect @words().contains(text)
  text
}

pub fn Baker.recipe(self) -> read Recipe { @app.sheet.recipe }

pub fn Baker.sees(self, wanted: [Figure]) -> Text { helpers.shown(@recipe(), wanted) }
