import ./helpers { shown }
import ./recipe { Amount }
import ./sample { dough, levain, milk, salt, starter }

test "the sample's figures are the ones worked out by hand" {
  recipe = sample.sourdough()
  expect shown(recipe, [:flour(dough)]) == "6000 g" and shown(recipe, [:water(dough)]) == "4500 g"
  expect shown(recipe, [:wetness(dough)]) == "75%" and shown(recipe, [:wetness(levain)]) == "100%"
  expect shown(recipe, [:percent(salt)]) == "2%" and shown(recipe, [:percent(milk)]) == "16.67%"
  expect shown(recipe, [:flour_share(levain)]) == "12.5%"
  expect shown(recipe, [:loaves]) == "12" and shown(recipe, [:loaf_weight]) == "900 g"
}

test "a total includes what's kept back, and a percentage doesn't" {
  recipe = sample.sourdough()
  expect shown(recipe, [:total(starter)]) == "200 g"
  expect shown(recipe, [:percent(starter)]) == "2.94%"  // 200 g × 1500 / 1700, against 6000 g
}

test "an empty cell and a percentage of no flour have no reading" {
  recipe = Recipe {
    ..sample.sourdough(),
    amounts: Map.of_pairs([(Slot.cell(salt, dough), Amount.of_tenths(5))]),
  }

  expect shown(recipe, [:amount(:cell(salt, levain))]) == "none"
  expect shown(recipe, [:percent(salt)]) == "none" and shown(recipe, [:wetness(dough)]) == "none"
}

test "a half rounds up, even if it's a hair short" {
  expect to_tenths(1_250_000_000) == 13 and to_tenths(1_249_999_990) == 13
  expect to_tenths(1_249_000_000) == 12
}
