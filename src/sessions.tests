// Random sessions at the table, in which a baker does everything that the keys allow while figures
// are locked. The rules in NOTES.md are checked after each step.
import random { Rng }
import ./app { App }
import ./baker { answer }
import ./figures { Figure }
import ./grid { Spot }
import ./helpers
import ./model { expect_cards_add_up, expect_sound }
import ./numbers
import ./recipe { IngredientId, Part, Recipe, Slot, Stage, StageId }
import ./sample
import ./sheet { Sheet }
import ./storage
import ./wild { random_capacity, random_figure, random_reading, random_sheet, with_random_locks }

type Step =
  | overtype(Figure, reading: Int)
  | toggle_lock(Figure)
  | add_ingredient(Text)
  | remove_ingredient(IngredientId)
  | set_content(IngredientId, Part, share: Int)
  | add_stage(Text, before: StageId)
  | remove_stage(StageId)
  | reroute(StageId)
  | empty(Slot)
  | rename(Spot, Text)
  | set_mixer(StageId, tenths: Int?)
  | fill
  | undo
  | redo

// The table guesses a new ingredient's flour and water from these.
const endings: List<Text> = ["flour", "water", "starter", "milk", "butter", "seeds"]

// `serial` makes a new name differ from all the others.
fn random_step(edit rng: Rng, sheet: Sheet, serial: Int) -> Step {
  recipe = sheet.recipe
  stage = recipe.stages[rng.below(recipe.stages.size)].id
  figure = random_figure(edit rng, sheet)
  new_ingredient = Step.add_ingredient("No. {serial} {endings[rng.below(endings.size)]}")
  id = rng.choice(recipe.ingredients)?.id else return new_ingredient
  match rng.below(20) {
    0..=4 => :overtype(figure, random_reading(edit rng, sheet, figure))
    5..=6 => :toggle_lock(figure)
    7 => new_ingredient
    8 => :remove_ingredient(id)
    9..=10 => :set_content(id, if rng.below(2) == 0 { :flour } else { :water }, 125 * rng.below(9))
    11 => :add_stage("Bowl {serial}", stage)
    12 => :remove_stage(stage)
    13..=14 => :reroute(stage)
    15 => :empty(rng.choice(recipe.amounts.keys()) else :cell(id, stage))
    16 => :rename(if rng.below(2) == 0 { :ingredient(id) } else { :stage(stage) }, "Name {serial}")
    17..=18 => :undo
    else => :redo
  }
}

fn random_mixer_step(edit rng: Rng, recipe: Recipe) -> Step {
  stage = recipe.stages[rng.below(recipe.stages.size)].id
  match rng.below(6) {
    0 => :set_mixer(stage, none)
    1..=2 => :fill
    else => :set_mixer(stage, random_capacity(edit rng, recipe, stage))
  }
}

// Makes the calls that the keys would.
fn perform(edit app: App, step: Step) {
  app.stop_rerouting()
  if spot_of(step) is some(spot) { app.go_to(spot) }
  match step {
    :overtype(figure, reading) => {
      app.start_typing("")
      answer(edit app, numbers.format(reading, figure.unit().places))
    }
    :set_content(_, _, tenths) | :set_mixer(_, some(tenths)) => {
      app.start_typing("")
      answer(edit app, numbers.format(tenths, 1))
    }
    :toggle_lock(_) => app.toggle_lock()
    :add_ingredient(name) => {
      app.ask_new_ingredient()
      answer(edit app, name)
    }
    :add_stage(name, _) => {
      app.ask_new_stage()
      answer(edit app, name)
    }
    :rename(_, name) => {
      app.open()
      answer(edit app, name)
    }
    :remove_ingredient(_) | :remove_stage(_) | :empty(_) | :set_mixer(_, none) => app.remove()
    :fill => app.fill_mixer()
    :reroute(_) => app.open()
    :undo => app.undo()
    :redo => app.redo()
  }
}

fn spot_of(step: Step) -> Spot? {
  match step {
    :overtype(figure, _) | :toggle_lock(figure) => :figure(figure)
    :remove_ingredient(id) => :ingredient(id)
    :set_content(id, part, _) => :content(id, part)
    :add_stage(_, id) | :remove_stage(id) => :stage(id)
    :reroute(id) => :destination(id)
    :empty(slot) => :figure(:amount(slot))
    :rename(spot, _) => spot
    :set_mixer(id, _) => :mixer(id)
    :add_ingredient(_) | :fill | :undo | :redo => none
  }
}

fn is_done(step: Step, before: Sheet, after: Sheet) -> Bool {
  (was, now) = (before.recipe, after.recipe)
  match step {
    :overtype(figure, reading) => figure.reading(now) == some(reading)
    :toggle_lock(figure) => now == was and after.locks.has(figure) != before.locks.has(figure)
    :add_ingredient(name) =>
      now.ingredients.map(each => each.name) == was.ingredients.map(each => each.name) + [name]
    :remove_ingredient(id) => now.ingredients == was.ingredients.filter(each => each.id != id)
    :set_content(id, part, share) => now.ingredient(id).share_of(part) == share
    :add_stage(name, next) => now.stages.filter(each => each.name != name) == was.stages
      and now.stages[now.position(next) - 1].name == name
    :remove_stage(id) => now.stages.size == was.stages.size - 1
      and was.stages.filter(each => each.id != id).all(each => {
        now.stage(each.id).into
          == if each.into == some(id) { was.stage(id).into } else { each.into }
      })
    :reroute(id) => was.stages.all(each => (now.stage(each.id) != each) == (each.id == id))
    :empty(slot) => not now.amounts.has(slot)
    :rename(spot, name) => spot.text(now) == name and now.amounts == was.amounts
    :set_mixer(id, tenths) =>
      now.stage(id).mixer == tenths and now.amounts == was.amounts and now.loaf == was.loaf
    :fill => is_done(as_typed(step, was), before, after)
    :undo | :redo => true  // The history says what these lead to.
  }
}

fn load_count(recipe: Recipe, id: StageId) -> Int? { model.loads(recipe, recipe.stage(id))?.size }

// Filling the mixer is typing the most loaves that the dough's loads hold.
fn as_typed(step: Step, recipe: Recipe) -> Step {
  if step is not :fill { return step }
  holds = recipe.dough_mixer() else return step
  count = load_count(recipe, recipe.dough()) else panic("it fits")
  :overtype(:loaves, 1_00 * model.most_loaves(recipe, count, holds))
}

fn is_taken_away(slot: Slot, step: Step) -> Bool {
  match (step, slot) {
    (:empty(emptied), _) => slot == emptied
    (:remove_ingredient(removed), :cell(id, _)) => id == removed
    (:remove_stage(removed), :cell(_, stage) | :kept(stage)) => stage == removed
    else => false
  }
}

// Only the baker fills an empty cell, or empties one.
fn expect_same_cells(step: Step, before: Recipe, after: Recipe) {
  var expected = Set.of(before.amounts.keys().filter(slot => not is_taken_away(slot, step)))
  if step is :overtype(:amount(slot), _) { expected.add(slot) }
  if step is :add_ingredient(_) {
    expected.add(:cell(after.ingredients[before.ingredients.size].id, after.dough()))
  }

  expect Set.of(after.amounts.keys()) == expected
}

fn tenths_in(text: Str) -> Int {
  if text == "·" { 0 } else { numbers.parse(text, 1, 1 << 32) }
}

// Adds up each ingredient's row as it's drawn.
fn expect_rows_add_up(recipe: Recipe) {
  for row in grid.layout(recipe)[1..=recipe.ingredients.size] {
    tenths = row[3..row.size - 1].map(spot => tenths_in(spot.text(recipe)))
    expect tenths[..recipe.stages.size].sum() == tenths[recipe.stages.size]
  }
}

// Every sheet that undo and redo can reach, and which of them is on the screen.
type History { sheets: List<Sheet>, at: Size = 0 }

fn History.follow(edit self, step: Step, sheet: Sheet) {
  if step is :undo {
    @at -= 1
  } else if step is :redo {
    @at += 1
  } else if sheet != @sheets[@at] {
    @sheets.truncate(@at + 1)
    @sheets.push(sheet)
    @at += 1
  }
}

fn expect_refusal_is_harmless(before: App, after: App, text: Str) {
  expect (after.sheet, after.past, after.future) == (before.sheet, before.past, before.future)
  expect after.blocking.all(lock => {
    before.sheet.locks.has(lock) and text.contains(lock.name(before.sheet.recipe))
  })
}

fn expect_rules_hold(step: Step, before: Sheet, after: Sheet) {
  expect is_done(step, before, after)
  expect before.locks.all(lock => lock.reading(after.recipe) == lock.reading(before.recipe))
  if step is not :toggle_lock(_) | :undo | :redo { expect after.locks == before.locks }
  if step is not :undo | :redo { expect_same_cells(step, before.recipe, after.recipe) }
  expect_sound(after.recipe)
  expect_rows_add_up(after.recipe)
  expect_cards_add_up(after.recipe)
  expect storage.decode(storage.encode(after)) == after
}

// The message ends with each wetness, the loaves and their weight, if they changed and weren't
// typed, then each count of loads that changed, and then any `swings`.
fn expect_changes_are_told(step: Step, before: Recipe, after: Recipe, text: Str) {
  if step is :undo | :redo {
    expect text == if step is :undo { "Undone." } else { "Redone." }
    return
  }

  stages = after.stages.filter(stage => before.stages.any(each => each.id == stage.id))
  var watched = stages.map(stage => (Figure.wetness(stage.id), "{stage.name}'s wetness"))
  watched.extend([(:loaves, "Loaves"), (:loaf_weight, "Loaf weight")])

  var expected = ""
  for (figure, name) in watched {
    if as_typed(step, before) is :overtype(typed, _) and typed == figure { continue }
    (was, now) = (helpers.shown(before, [figure]), helpers.shown(after, [figure]))
    if was != now { expected.add(" {name} went from {was} to {now}.") }
  }

  for stage in stages {
    (some(was), some(now)) = (load_count(before, stage.id), load_count(after, stage.id))
      else panic("{stage.name} takes too many loads")
    if was != now {
      expected.add(" {stage.name}'s loads went from {was} to {now}.")
    }
  }

  expected += swings(as_typed(step, before), before, after)
  expect text.ends_with(expected) and text.count(" went from ") == expected.count(" went from ")
}

// A sentence for each share and then each baker's percentage that moved by over a quarter, going by
// what the table shows.
fn swings(step: Step, before: Recipe, after: Recipe) -> Text {
  is_typed = step is :overtype(_, _) | :set_content(_, _, _) | :empty(:kept(_))
  if not is_typed or step is :overtype(:amount(:cell(_, _)) | :total(_), _) { return "" }

  spots = grid.layout(after).flat_map(row => row)
  watched = after.stages.map(each => (Figure.flour_share(each.id), "{each.name}'s share of flour"))
    + after.ingredients.map(each => (Figure.percent(each.id), "{each.name}"))
  var sentences = ""
  for (figure, name) in watched {
    if not spots.has(:figure(figure)) or (step is :overtype(typed, _) and typed == figure) {
      continue
    }

    (some(was), some(now)) = (figure.reading(before), figure.reading(after)) else continue
    if F64((now - was).abs()) > 0.25 * F64(was) {
      sentences.add(" {name} went from {figure.quantity(was)} to {figure.quantity(now)}.")
    }
  }

  sentences
}

// The recipe, with the mixers that its stages have among some others.
fn with_mixers_of(others: [Stage], recipe: Recipe) -> Recipe {
  stages = recipe.stages.map(stage => {
    Stage { ..stage, mixer: others.first_where(each => each.id == stage.id)?.mixer }
  })

  Recipe { ..recipe, stages }
}

// How the refusal of a recipe that doesn't suit its mixers has to end.
fn misfit_words(recipe: Recipe) -> Text? {
  if recipe.dough_mixer() is some(holds) and model.weight_of_loaves(recipe, 1) > holds {
    return " would leave a loaf too heavy for the mixer."
  }

  stage = try recipe.stages.first_where(each => load_count(recipe, each.id) is none)
  " would take {stage.name} past 50 loads."
}

// A step does just what it would with no mixers, unless the result doesn't suit them.
fn expect_mixers_only_refuse(step: Step, before: Sheet, after: App) {
  if step is :set_mixer(_, _) | :fill | :undo | :redo { return }

  free = app_after(Sheet.new(with_mixers_of([], before.recipe), before.locks), step)
  expected = with_mixers_of(before.recipe.stages, free.sheet.recipe)
  if misfit_words(expected) is some(words) {
    expect after.notice is some(:refused(text)) and text.ends_with(words) and after.blocking == []
  } else {
    expect after.sheet.recipe == expected
    if free.notice is some(:refused(_)) { expect after.notice == free.notice }
  }
}

// Returns the steps that moved a weight while something was locked.
fn play(seed: u64, has_mixers: Bool = false) -> List<Step> {
  var rng = random.new(seed)
  var app = App.new(if seed % 3 == 0 { sample.starting_sheet() } else { random_sheet(edit rng) })
  var history = History { sheets: [app.sheet] }, rebalanced = List<Step>()
  for serial in 0..30 {
    step = if has_mixers and rng.below(3) == 0 {
      random_mixer_step(edit rng, app.sheet.recipe)
    } else {
      random_step(edit rng, app.sheet, serial)
    }

    if step == :reroute(app.sheet.recipe.dough()) { continue }  // It has no such spot.

    // The far corner is the first to go when the table shrinks.
    app.cancel()
    app.move(99, 99)
    before = copy app
    perform(edit app, step)
    _ = app.spot()
    if has_mixers {
      expect_mixers_only_refuse(as_typed(step, before.sheet.recipe), before.sheet, app)
    }

    if step is :undo { expect (app.notice is some(:done(_))) == (history.at > 0) }
    if step is :redo {
      expect (app.notice is some(:done(_))) == (history.at + 1 < history.sheets.size)
    }

    match app.notice else panic("each step says how it went") {
      :refused(text) => expect_refusal_is_harmless(before, app, text)
      :done(text) => {
        history.follow(step, app.sheet)
        expect app.sheet == history.sheets[history.at]
        expect_rules_hold(step, before.sheet, app.sheet)
        expect_changes_are_told(step, before.sheet.recipe, app.sheet.recipe, text)
        if not app.sheet.locks.is_empty()
            and app.moved.any(
              spot => spot is :figure(:amount(slot)) and app.sheet.recipe.amounts.has(slot)
            ) {
          rebalanced.push(step)
        }
      }
    }
  }

  rebalanced
}

test "whatever a baker does, no lock moves, the table adds up, and a refusal changes nothing" (
  seed: u64,
) {
  _ = play(seed)
}

test "sessions in which every kind of change has to work around locks" {
  set_time_limit(120s)
  steps = List.filled_by(300, seed => u64(seed)).flat_map(seed => play(seed))
  counts = [
    steps.count(step => step is :overtype(_, _)),
    steps.count(step => step is :remove_ingredient(_)),
    steps.count(step => step is :set_content(_, _, _)),
    steps.count(step => step is :remove_stage(_)),
    steps.count(step => step is :reroute(_)),
    steps.count(step => step is :empty(_)),
    steps.count(step => step is :undo),
    steps.count(step => step is :redo),
  ]

  expect counts.filter(count => count < 10) == []
}

test "mixers sway no weight, refuse just what doesn't suit them, and are never overfilled" {
  set_time_limit(120s)
  steps = List.filled_by(200, seed => u64(seed)).flat_map(seed => play(seed, has_mixers: true))
  expect steps.count(step => step is :fill) > 20
}

fn app_after(sheet: Sheet, step: Step) -> App {
  var app = App.new(sheet)
  perform(edit app, step)
  app
}

// Presses Enter on a stage's Goes into until it has been round twice. Each press has to do what
// sending it straight there would. Returns whether a stop on the way was refused, or moved a
// weight.
fn goes_round(seed: Int) -> Bool {
  var rng = random.new(u64(seed))
  start = random_sheet(edit rng)
  stages = start.recipe.stages
  if stages.size < 3 { return false }

  at = rng.below(stages.size - 2)
  later = stages[at + 1..].map(stage => stage.id)
  first = later.find_where(id => stages[at].into == some(id)) else panic("it goes into one")
  var app = App.new(start), is_rough = false
  app.go_to(:destination(stages[at].id))
  for press in 1..=2 * later.size {
    var draft = copy start.recipe
    draft.stages[at].into = later[(first + press) % later.size]
    before = copy app
    app.open()
    straight = start.reshaped(draft) catch _ {
      some(:refused(text)) = app.notice else panic("it should be refused")
      expect_refusal_is_harmless(before, app, text)
      is_rough = true
      continue
    }

    expect app.sheet == straight
    some(:done(text)) = app.notice else panic("it should be accepted")
    expect_changes_are_told(:reroute(stages[at].id), before.sheet.recipe, straight.recipe, text)
    if straight.recipe.amounts != start.recipe.amounts { is_rough = true }
  }

  expect app.sheet == start
  is_rough
}

test "Enter offers every later stage in turn, each as if it were the first choice" {
  set_time_limit(120s)
  expect List.filled_by(600, seed => seed).count(goes_round) > 50
}

// Presses f with a mixer that a few loaves fill to within 0.1 g. If the loaves keep their weight,
// there are no more loads, and no room in them for another loaf. Returns whether they kept it.
fn fills_present_loads(seed: Int) -> Bool {
  var rng = random.new(u64(seed))
  locks = with_random_locks(edit rng, sample.starting_sheet()).locks.filter(lock => lock != :loaves)
  sized =
    helpers.sample_with([:loaves]).overtyped(:weight(sample.dough), 1000_0 + rng.below(20_000_0))
  holds = model.weight_of_loaves(sized.recipe, 1 + rng.below(6)) + rng.below(3) - 1
  start = Sheet.new(sized.recipe, locks).with_mixer(sample.dough, holds) catch _ { return false }
  present = load_count(start.recipe, sample.dough) else panic("it fits")

  filled = app_after(start, :fill)
  if filled.notice is some(:refused(_)) or filled.sheet.recipe.loaf != start.recipe.loaf {
    return false
  }

  expect load_count(filled.sheet.recipe, sample.dough) is some(count) and count <= present
  again = app_after(filled.sheet, :fill).sheet
  expect load_count(again.recipe, sample.dough) == load_count(filled.sheet.recipe, sample.dough)

  loaves = Figure.loaves.reading(filled.sheet.recipe) else panic("there are loaves")
  more = start.overtyped(:loaves, loaves + 1_00).recipe catch _ { return true }
  expect more.loaf != start.recipe.loaf
    or (load_count(more, sample.dough) is some(count) and count > present)
  true
}

test "f gives the most loaves that the dough's loads hold, however the weights are rounded" {
  set_time_limit(120s)
  expect List.filled_by(1000, seed => seed).count(fills_present_loads) > 700
}

// What a message says after its first sentence, or none if it's a refusal.
fn warnings(app: App) -> Text? {
  :done(text) = try app.notice else return none
  text.cut_text(". ").1 else ""
}

// Returns whether the baker had to be warned.
fn empties_as_if_typed(seed: Int) -> Bool {
  var rng = random.new(u64(seed))
  start = if seed % 2 == 0 {
    with_random_locks(edit rng, sample.starting_sheet().with_lock_toggled(:loaves))
  } else {
    random_sheet(edit rng)
  }

  slot = rng.choice(start.recipe.amounts.keys().filter(each => each is :kept(_))) else return false
  kept = Figure.amount(slot)
  sheet = if start.locks.has(kept) { start.with_lock_toggled(kept) } else { start }
  (emptied, typed) = (app_after(sheet, :empty(slot)), app_after(sheet, :overtype(kept, 0)))
  others = figures.all(sheet.recipe).filter(figure => figure != kept)
  expect helpers.shown(emptied.sheet.recipe, others) == helpers.shown(typed.sheet.recipe, others)
  expect warnings(emptied) == warnings(typed)
  warnings(emptied) is some(text) and not text.is_empty()
}

test "emptying what's kept back gives the same figures and warnings as typing 0 g" {
  set_time_limit(120s)
  expect List.filled_by(600, seed => seed).count(empties_as_if_typed) > 5
}
