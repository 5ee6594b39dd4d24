import ./drafts
import ./helpers { sample_with, shown }
import ./sample { bread_flour, dough, levain, milk, salt, water, whole_wheat }

test "a figure can be locked and unlocked, but an empty cell can't" {
  locked = sample_with([]).with_lock_toggled(:loaves)
  expect locked.locks == [:loaves] and locked.with_lock_toggled(:loaves).locks.is_empty()
  expect locked.with_lock_toggled(:amount(:cell(salt, levain))) fails :no_reading
}

test "a locked figure can't be overtyped or taken away" {
  figure = Figure.amount(:cell(salt, dough))
  sheet = sample_with([figure])
  expect sheet.overtyped(figure, 130_0) fails :locked(_)

  var draft = copy sheet.recipe
  _ = draft.amounts.swap_remove(:cell(salt, dough))
  expect sheet.reshaped(draft) fails :locked(_)
}

test "typing in an empty cell fills it" {
  sheet = sample_with([:total(salt)]).overtyped(:amount(:cell(salt, levain)), 15_0)
  expect shown(sheet.recipe, [:amount(:cell(salt, dough)), :total(salt)]) == "105 g, 120 g"
}

test "a locked total keeps its last digit at any size" {
  sheet = sample_with([]).overtyped(:loaves, 7_00).with_lock_toggled(:total(water))
  after = sheet.overtyped(:wetness(levain), each(50_0..50_9))
  expect after.recipe.total(water) == sheet.recipe.total(water)
}

test "all of a locked total can go into one stage, though it was rounded up" {
  sheet = sample.starting_sheet().overtyped(:loaves, 7_00).with_lock_toggled(:total(whole_wheat))
  cells = [levain, dough].map(stage => Figure.amount(:cell(whole_wheat, stage)))
  expect shown(sheet.recipe, cells + [:total(whole_wheat)]) == "94.9 g, 379.2 g, 474.1 g"
  expect shown(sheet.overtyped(cells[1], 474_1).recipe, cells) == "0 g, 474.1 g"
  expect sheet.overtyped(cells[1], 474_2) fails :conflict(_)
}

test "a locked total that was rounded up doesn't make room for a levain of half a tonne" {
  sheet = sample.starting_sheet()
    .overtyped(:flour(dough), 6253_0 + each(0..5) * 1_0)
    .with_lock_toggled(:flour(dough))
    .with_lock_toggled(:total(salt))

  // All the salt has to reach the dough, and some of what's in the levain wouldn't.
  expect sheet.overtyped(:amount(:cell(salt, levain)), 90_0) fails :conflict(_)
}

test "a percentage that's locked on an exact half doesn't tip over" {
  sheet = sample_with([]).overtyped(:total(salt), 127_5).with_lock_toggled(:percent(salt))
  expect shown(sheet.overtyped(:loaves, 1_00 * each(1..30)).recipe, [:percent(salt)]) == "2.13%"
}

test "a draft that would move a lock is rebalanced" {
  sheet = sample_with([:wetness(dough)])
  var draft = copy sheet.recipe
  _ = draft.amounts.swap_remove(:cell(milk, dough))
  expect shown(sheet.reshaped(draft).recipe, [:amount(:cell(water, dough))]) == "3600 g"
}

test "a change that would need a negative amount is refused" {
  expect sample_with([:total(water)])
    .overtyped(:amount(:cell(water, levain)), 3480_1) fails :conflict(Conflict {
      locks: [:total(_)],
      ..,
    })
}

test "no loaves, and more than ten tonnes, are refused" {
  expect sample_with([]).overtyped(each(Figure.loaves, Figure.loaf_weight), 0) fails :zero_loaf
  expect sample_with([]).overtyped(:loaves, each(11_200_00, recipe.max_tenths)) fails :too_heavy
  expect sample_with([]).overtyped(:loaves, 11_000_00).recipe.weight(dough) == 9_900_000_0
}

// The salt's two locks hold the dough's flour at 6000 g.
fn with_salt_locked() -> Sheet { sample.starting_sheet().with_lock_toggled(:total(salt)) }

test "a levain isn't drowned so that less of its flour is kept back" {
  recipe = with_salt_locked().overtyped(:amount(:cell(bread_flour, dough)), 4500_0).recipe
  expect shown(recipe, [:total(water), :amount(:cell(bread_flour, levain)), :weight(dough)])
    == "3480 g, 705.9 g, 10805.9 g"
}

test "with the flour held, one flour can be removed and the other makes it up" {
  sheet = with_salt_locked()
  recipe = sheet.reshaped(drafts.remove_ingredient(sheet.recipe, bread_flour)).recipe

  // The levain has 250 g of flour, and 900 g of its 1100 g go on.
  expect shown(recipe, [:flour(dough), :total(water), :amount(:cell(whole_wheat, dough))])
    == "6000 g, 3480 g, 5795.5 g"
}

test "a mixer is set and emptied with no other change, and can't hold nothing" {
  start = sample.starting_sheet()
  sheet = start.with_mixer(dough, 900_0)
  expect sheet.recipe.dough_mixer() == 900_0 and sheet.with_mixer(dough, none) == start
  expect start.with_mixer(each(levain, dough), 0) fails :zero_mixer
}

test "a loaf has to fit the dough's mixer, as its weight is shown" {
  expect sample.starting_sheet().with_mixer(dough, 899_9) fails :misfit(:heavy_loaf)

  // Each of these loaves is 981.82 g.
  sheet = sample_with([:weight(dough)]).overtyped(:loaves, 11_00).with_mixer(dough, 981_8)
  expect sheet.overtyped(:loaf_weight, 981_9) fails :misfit(:heavy_loaf)
}

test "the first stage that would pass 50 loads is blamed, unless a loaf is too heavy" {
  sheet = sample_with([]).with_mixer(dough, 900_0)
  expect sheet.overtyped(:loaves, 51_00) fails Refusal.misfit(:too_many_loads(sample.dough))

  both = sheet.with_mixer(levain, 34_0)
  expect both.overtyped(:loaves, 51_00) fails Refusal.misfit(:too_many_loads(sample.levain))
  expect both.overtyped(:loaf_weight, 5000_0) fails :misfit(:heavy_loaf)
}

test "emptying a cell is refused too, if a lock then makes a stage too heavy" {
  sheet = sample_with([:total(water)]).with_mixer(levain, 34_0)
  expect sheet.reshaped(drafts.empty_slot(sheet.recipe, :cell(water, dough))) fails :misfit(
    :too_many_loads(_)
  )
}
