import ./sample { bread_flour, dough, levain, salt }

fn scaled(factor: F64, pins: [Pin]) -> Recipe {
  recipe = sample.sourdough()
  space = Space.new(recipe)
  round(space, space.start().map(grams => grams * factor), pins)
}

fn is_within_a_tenth(tenths: Int, nanograms: Int) -> Bool {
  (tenths * recipe.nanograms_per_tenth - nanograms).abs() < recipe.nanograms_per_tenth
}

test "a recipe that hasn't moved is left as it is" { expect scaled(1, []) == sample.sourdough() }

test "every amount and every stage is within a tenth of a gram" (thousandths: u16) {
  rounded = scaled(F64(thousandths) / 1000, [])
  expect rounded.amounts.all((_, amount) => is_within_a_tenth(amount.tenths, amount.nanograms))
  expect rounded.stages.all(
    stage => is_within_a_tenth(rounded.weight(stage.id), rounded.exact_weight(stage.id))
  )
}

test "a dough that should weigh a round number does" {
  grams = each(1..200)
  expect scaled(F64(grams) / 10_800, []).weight(dough) == grams * 10
}

test "a pinned total is met by rounding its cells differently" {
  tenths = each(742_8, 742_9)  // A seventh of 5200 g is 742.86 g.
  rounded = scaled(1.0 / 7, [Pin { measure: :total(bread_flour), tenths }])
  expect rounded.total(bread_flour) == tenths
  expect rounded.tenths(:cell(bread_flour, levain)) == 85_7
    and rounded.tenths(:cell(salt, dough)) == 17_1
}

test "more than ten tonnes of anything is refused" { expect scaled(3000, []) fails TooHeavy {} }
