import ./sample { dough, levain, starter }

test "measures agree with the sample's figures" {
  recipe = sample.sourdough()
  space = Space.new(recipe)
  (measure, expected) = each(
    (part_in(:flour, dough), 6000.0),
    (part_in(:water, levain), 850.0),
    (Measure.part(:flour, levain, dough), 750.0),
    (Measure.weight(dough), 10_800.0),
    (Measure.passed_on(levain), 1500.0),
    (Measure.total(starter), 200.0),
  )
  expect (space.value(measure, space.start()) - expected).abs() < 1e-9
}

test "a form says what a little more in any slot would add" {
  recipe = sample.sourdough()
  space = Space.new(recipe)
  measure = part_in(each(Part.flour, Part.water, Part.ingredient(starter)), dough)
  var nearby = space.start()
  nearby[each(0..recipe.amounts.size)] += 0.1
  expect (dot(space.form(measure, space.start()), nearby) - space.value(measure, nearby)).abs()
    < 1e-5
}
