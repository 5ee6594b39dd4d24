// Asks the reference whether each change that's refused could have been made.
//
// Starter that's kept back makes the problem nonlinear, so the search can miss an answer. Of 25,800
// random refusals, 2 were found to be wrong, both on wild recipes: seed 128089 of `reshapes_fairly`
// and seed 154976 of `types_fairly`.
import random { Rng }
import ./drafts
import ./figures { Figure }
import ./flaws
import ./recipe { Amount, Recipe }
import ./reference { as_in, can_meet }
import ./sample
import ./sheet { Refusal, Sheet }
import ./wild { random_figure, random_reading, random_sheet, with_random_locks }

// A change to the shape of a recipe, or none if the one that was drawn doesn't apply.
fn random_draft(edit rng: Rng, recipe: Recipe) -> Recipe? {
  id = (try rng.choice(recipe.ingredients)).id
  stage = (try rng.choice(recipe.stages)).id
  match rng.below(6) {
    0 => drafts.remove_ingredient(recipe, id)
    1 => drafts.remove_stage(recipe, stage)
    2 => drafts.reroute(recipe, stage)
    3 => drafts.set_content(recipe, id, :flour, 125 * rng.below(9))
    4 => drafts.set_content(recipe, id, :water, 125 * rng.below(9))
    else => drafts.empty_slot(recipe, try rng.choice(recipe.amounts.keys()))
  }
}

// The locks that a refusal blames. One that names none has to hold under them all.
fn blamed(refusal: Refusal, sheet: Sheet) -> List<Figure>? {
  match refusal {
    :conflict(conflict) => conflict.locks
    :too_heavy | :failed_check => sheet.locks
    :locked(_) | :no_reading | :zero_loaf => none
    :misfit(_) | :zero_mixer => panic("these sheets have no mixers")
  }
}

// One time in three it's the starting sourdough, under other locks.
fn start_for(seed: Int, edit rng: Rng) -> Sheet {
  if seed % 3 == 0 {
    with_random_locks(edit rng, sample.starting_sheet())
  } else {
    random_sheet(edit rng)
  }
}

// Returns whether the typing was refused.
fn types_fairly(seed: Int) -> Bool {
  var rng = random.new(u64(seed))
  start = start_for(seed, edit rng)
  figure = random_figure(edit rng, start)
  reading = random_reading(edit rng, start, figure)
  var draft = copy start.recipe
  if figure is :amount(slot) { _ = draft.amounts.get_or_insert(slot, Amount.of_tenths(0)) }

  typed = reference.typed(figure, reading)
  _ = start.overtyped(figure, reading) catch refusal {
    locks = blamed(refusal, start) else return false
    expect not can_meet(draft, as_in(start.recipe, locks) + [typed])
    return true
  }

  // The reference is tested too. With nothing kept back, it finds whatever the table does.
  if not draft.amounts.any((slot, _) => slot is :kept(_))
      and figure.reading(start.recipe) != some(reading) {
    expect can_meet(draft, as_in(start.recipe, start.locks) + [typed])
  }

  false
}

test "a figure is only refused if the reference can't give it either" {
  set_time_limit(120s)
  expect List.filled_by(2000, seed => seed).count(types_fairly) > 300
}

// Returns whether the change was refused.
fn reshapes_fairly(seed: Int) -> Bool {
  var rng = random.new(u64(seed))
  start = start_for(seed, edit rng)
  draft = random_draft(edit rng, start.recipe) else return false
  _ = start.reshaped(draft) catch refusal {
    locks = blamed(refusal, start) else return false
    expect not can_meet(draft, as_in(start.recipe, locks))
    return true
  }

  false
}

test "a change of shape is only refused if the reference can't keep the locks either" {
  set_time_limit(120s)
  expect List.filled_by(3000, seed => seed).count(reshapes_fairly) > 100
}

test "cases that were refused as past ten tonnes" {
  expect not types_fairly(each(2006, 3662, 9320, 16_820, 27_828, 32_724, 35_622))
  expect not reshapes_fairly(each(767, 867, 10_759, 13_075, 24_605))
}

test "a case that was blamed on locks that allowed it" { expect types_fairly(13_956) }

test "what no batch could give is a conflict, and what takes tonnes is too heavy" {
  sheet = sample.starting_sheet()
  locked = sheet
    .with_lock_toggled(:flour_share(sample.levain))
    .with_lock_toggled(:total(sample.egg))
    .with_lock_toggled(:percent(sample.milk))
  expect locked.overtyped(:percent(sample.bread_flour), 118_76) fails :conflict(_)
  expect sheet.overtyped(:total(sample.salt), 300_000_0) fails :too_heavy
  expect sheet.overtyped(
    each(Figure.flour(sample.dough), Figure.weight(sample.levain)),
    6_000_000_0,
  ) fails :too_heavy
}

// The recipe as its cards have it, once all of one slot has been tipped into another, or left out.
fn tipped(edit rng: Rng, take recipe: Recipe) -> Recipe? {
  slots = recipe.amounts.keys()
  (from, to) = (try rng.choice(slots), try rng.choice(slots))
  recipe.amounts[to] = Amount.of_tenths(recipe.tenths(to) + recipe.tenths(from))
  recipe.amounts[from] = Amount.of_tenths(0)
  for slot in slots { recipe.amounts[slot] = Amount.of_tenths(recipe.tenths(slot)) }
  if flaws.find(recipe, []) is none { recipe } else { none }
}

// Scales a recipe so that its weights are rounded, and asks for an answer that's known to exist,
// with most of the weights that it shares locked. Returns whether there was one to ask for.
//
// Of 27,900 such changes, 1 was refused (seed 12466).
fn allows_what_adds_up(seed: Int) -> Bool {
  var rng = random.new(u64(seed))
  start = Sheet.new(start_for(seed, edit rng).recipe, [])
  scaled = start.overtyped(:loaves, 1_00 + rng.below(20_00)) catch _ { return false }
  known = tipped(edit rng, scaled.recipe) else return false

  weights = figures.all(known).filter(
    figure => figure is :amount(_) | :total(_) | :weight(_) and figure.reading(known) is not none
  )
  same = weights.filter(figure => figure.reading(known) == figure.reading(scaled.recipe))
  figure = rng.choice(weights.filter(each => not same.has(each))) else return false
  reading = figure.reading(known) else panic("it was chosen for having one")
  sheet = Sheet.new(scaled.recipe, same.filter(_ => rng.below(5) > 0))
  expect sheet.overtyped(figure, reading) succeeds
  true
}

test "a weight is accepted if it adds up with the locked weights as they're shown" {
  set_time_limit(120s)
  expect List.filled_by(1000, seed => seed).count(allows_what_adds_up) > 600
}

fn shortfall_tenths(sheet: Sheet, figure: Figure, reading: Int) -> Int? {
  _ = sheet.overtyped(figure, reading) catch refusal {
    :conflict(conflict) = refusal else return none
    return conflict.shortfall?.tenths
  }

  none
}

fn times_ten(sheet: Sheet) -> Sheet {
  var recipe = copy sheet.recipe
  for slot, amount in sheet.recipe.amounts {
    recipe.amounts[slot] = Amount.of_tenths(10 * amount.tenths)
  }

  recipe.loaf *= 10
  Sheet.new(recipe, sheet.locks)
}

// Returns whether the change was refused, at both sizes, for needing a negative amount.
fn falls_short_to_scale(seed: Int) -> Bool {
  var rng = random.new(u64(seed))
  start = with_random_locks(edit rng, sample.starting_sheet())
  figure = random_figure(edit rng, start)
  reading = random_reading(edit rng, start, figure)
  small = shortfall_tenths(start, figure, reading) else return false
  large_reading = if figure.unit() is :grams { 10 * reading } else { reading }
  large = shortfall_tenths(times_ten(start), figure, large_reading) else return false

  // The smaller is rounded to a tenth of a gram, so ten times it can be a gram out.
  expect large > 1
  expect (large - 10 * small).abs() <= 10 + large / 100
  true
}

test "the negative amount in a refusal is ten times as much for ten times the recipe" {
  set_time_limit(120s)
  expect List.filled_by(2000, seed => seed).count(falls_short_to_scale) > 150
}
