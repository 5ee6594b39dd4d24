import ./sample { dough, levain }

const gram = 10 * nanograms_per_tenth

test "the flour and water in the starter, the milk and the egg are counted" {
  recipe = sample.sourdough()
  expect recipe.part_in(:flour, levain) == (600 + 150 + 100) * gram
  expect recipe.part_in(:flour, dough) == (4600 + 650 + 750) * gram
  expect recipe.part_in(:water, dough) == (2730 + 870 + 150 + 750) * gram
  expect recipe.flour_through(levain) == 750 * gram
}

test "starter that's kept back is weighed, but isn't in the dough" {
  recipe = sample.sourdough()
  expect recipe.weight(levain) == 1700_0 and recipe.passed_on(levain) == 1500_0
  expect recipe.weight(dough) == 10_800_0 and recipe.exact_weight(dough) == 10_800 * gram
}

test "a name is one line of printable text" {
  expect is_name("Crème fraîche") and not is_name(each("", " ", "a\nb", "a\tb", "a\x1b[2J"))
}
