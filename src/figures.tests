import ./recipe { Amount }
import ./sample { dough, levain, milk, salt, starter }

fn shown(figure: Figure, recipe: Recipe) -> Text {
  if figure.reading(recipe) is some(reading) { figure.quantity(reading) } else { "none" }
}

test "the sample's figures are the ones worked out by hand" {
  recipe = sample.sourdough()
  expect shown(:flour(dough), recipe) == "6000 g" and shown(:water(dough), recipe) == "4500 g"
  expect shown(:wetness(dough), recipe) == "75%" and shown(:wetness(levain), recipe) == "100%"
  expect shown(:percent(salt), recipe) == "2%" and shown(:percent(milk), recipe) == "16.67%"
  expect shown(:flour_share(levain), recipe) == "12.5%"
  expect shown(:loaves, recipe) == "12" and shown(:loaf_weight, recipe) == "900 g"
}

test "a total includes what's kept back, and a percentage doesn't" {
  recipe = sample.sourdough()
  expect shown(:total(starter), recipe) == "200 g"
  expect shown(:percent(starter), recipe) == "2.94%"  // 200 g × 1500 / 1700, against 6000 g
}

test "an empty cell and a percentage of no flour have no reading" {
  recipe = Recipe {
    ..sample.sourdough(),
    amounts: Map.of_pairs([(Slot.cell(salt, dough), Amount.of_tenths(5))]),
  }

  expect shown(:amount(:cell(salt, levain)), recipe) == "none"
  expect shown(:percent(salt), recipe) == "none" and shown(:wetness(dough), recipe) == "none"
}

test "a half rounds up, even if it's a hair short" {
  expect to_tenths(1_250_000_000) == 13 and to_tenths(1_249_999_990) == 13
  expect to_tenths(1_249_000_000) == 12
}
